.balance dd { font-family: var(--font-heading) }
