.paid dd { font-family: var(--font-heading); font-size: 1.35rem }
