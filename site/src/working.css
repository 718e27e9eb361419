.working { display: flex; flex-wrap: wrap; gap: 2px; margin: 0; padding: 0; border-radius: var(--radius); overflow: hidden }
li { display: grid; flex: 1 1 11rem; gap: 0.15rem; margin: 0; padding: 0.9rem 1.1rem; background: var(--muted) }
strong { font: 600 1.35rem var(--font-heading) }
small { color: var(--muted-foreground) }
