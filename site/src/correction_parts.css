.bill, .totals { display: grid; gap: 1rem }
.shortfall { --part: var(--shortfall) }
.growth { --part: var(--growth) }

.bar { display: flex; gap: 2px; height: 0.6rem; border-radius: 1rem; overflow: hidden }
.bar span { min-width: 3px; background: var(--part) }

.bill dl { display: grid; gap: 0.5rem; margin: 0 }
.bill dl div { display: flex; flex-wrap: wrap; justify-content: space-between; align-items: baseline; gap: 0 1rem }
.bill dt { color: inherit; font-size: inherit; font-weight: normal }
.bill dd { margin: 0; font-variant-numeric: tabular-nums }

dt[class]::before {
  content: "";
  display: inline-block;
  width: 0.6rem;
  height: 0.6rem;
  margin-inline-end: 0.5rem;
  border-radius: 2px;
  background: var(--part);
}

.sum { padding-top: 0.5rem; border-top: 1px solid var(--border) }
.sum dt { font-weight: 600 }
.sum dd { font: 600 1.75rem var(--font-heading) }
.totals :global(dd) { font-family: var(--font-heading) }
.totals .stats > :global(div) { padding-top: 0; border-top: 0 }
