.balance :global(dd) { font-family: var(--font-heading) }
