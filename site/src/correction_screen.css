.outcome { --gap: 0.75rem }
.outcome > :global(button), .outcome > :global(.button) { width: 100% }

.history { margin: 0; padding: 0 0.3rem; list-style: none }
.history p { margin: 0 }

.history li {
  position: relative;
  margin: 0;
  padding-bottom: 1rem;
  padding-inline-start: 1.1rem;
  border-inline-start: 2px solid var(--border);
}

.history li:last-child { padding-bottom: 0 }

.history li::before {
  content: "";
  position: absolute;
  top: 0.4rem;
  inset-inline-start: -6px;
  width: 10px;
  height: 10px;
  border-radius: 50%;
  background: var(--shortfall);
}

/* In one column, the sum and its buttons come before the working. */
@media (width < 60rem) {
  aside { display: contents }
  .outcome { order: -1 }
}
