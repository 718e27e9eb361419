@import "stet/look";

@palette { color: #1f4e79; gray: cool }

:root {
  --radius: 8px;
  --font-heading: Charter, "Bitstream Charter", "Sitka Text", Cambria, Georgia, serif;
  --shortfall: light-dark(#1f4e79, #7fb0e0);
  --growth: light-dark(#b9770e, #e9b552);
}

/* The frame */
.brand { font-family: var(--font-heading); font-size: 1.2rem; white-space: nowrap }
.me { --gap: 0.5rem; flex-wrap: nowrap; color: inherit; text-decoration: none; line-height: 1.2 }
.me .name { max-width: 10rem; overflow: hidden; text-overflow: ellipsis; white-space: nowrap }

@media (width < 76rem) { .me .name { display: none } }
@media (48rem < width < 68rem) { .shell nav svg { display: none } }
@media (48rem < width < 56rem) { .shell .brand { gap: 0; font-size: 0 } .shell .brand svg { font-size: 1.2rem } }

/* Parts of screens */
.alert { max-width: none }
.short-form { max-width: 28rem }
.call-out { flex: 1; justify-content: space-between }
.ledger { --gap: 1.25rem }
.member { display: grid; line-height: 1.3 }
.full-width { max-width: none }
.pair { display: grid; grid-template-columns: repeat(auto-fit, minmax(max(14rem, 40%), 1fr)); gap: 1rem }
.sheet-text { min-height: 7rem; max-height: 14rem; font-family: ui-monospace, monospace }
.typed { white-space: pre-line; overflow-wrap: anywhere }

/* A wide column, with a narrow one beside it if there's room. */
.with-aside { display: grid; grid-template-columns: minmax(0, 1fr); gap: 1.5rem 2.5rem; align-items: start }
.with-aside footer { display: flex; gap: 0.5rem }
.with-aside > .stack:not(.card) > h2 { margin-top: 0.75rem }

@media (min-width: 60rem) {
  .with-aside { grid-template-columns: minmax(0, 1fr) 22rem }
}

@media screen { .long-table { max-height: 70vh } }
@media print { main > header button { display: none } }

/* All four stages have to fit across a phone. */
@media (max-width: 30rem) {
  [role=tablist] { gap: 0.25rem; justify-content: space-between }
  [role=tab] { font-size: 0.8rem }
}

/* Signing in */
.lobby { max-width: 28rem; padding-top: 10vh }
.lobby .brand { display: flex; align-items: center; gap: 0.5rem; font-size: 1.75rem; font-weight: 600; text-decoration: none }
.signed-out { visibility: hidden }
.sign-in-again { width: 26rem; border: 0; background: none; box-shadow: none }
.sign-in-again[open] { display: grid; gap: 1rem }
.sign-in-again > .row { order: -1 }
.sign-in-again::backdrop { background: var(--background) }
