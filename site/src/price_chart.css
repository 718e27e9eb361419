.chart { display: grid; grid-template-columns: auto minmax(0, 1fr); gap: 0.75rem; margin: 0; padding: 0.5rem 6px 1.5rem 0; overflow-x: clip }
figcaption { display: flex; flex-wrap: wrap; grid-column: 1 / -1; justify-content: space-between; align-items: baseline; gap: 0 1rem; margin-bottom: 0.5rem; color: inherit }

.axis { display: flex; justify-content: space-between; color: var(--muted-foreground); font-size: 0.75rem; line-height: 1 }
.prices { flex-direction: column; margin-block: -0.375rem; text-align: end }
.months { grid-column: 2 }

.plot { position: relative; height: 11rem }
svg { display: block; width: 100%; height: 100%; overflow: visible }
svg * { vector-effect: non-scaling-stroke }
polyline { fill: none; stroke: var(--shortfall); stroke-width: 2; stroke-linejoin: round }
polygon { fill: var(--growth); opacity: 0.22 }
line { stroke: var(--muted-foreground); stroke-dasharray: 4 4 }

.strip { position: absolute; inset-block: 0; translate: -50% }
.dot { position: absolute; width: 10px; height: 10px; border-radius: 50%; background: var(--shortfall); translate: -50% -50% }
