@import "stet/look";

@palette { color: #1f4e79; gray: cool }

:root {
  --radius: 8px;
  --font-heading: Charter, "Bitstream Charter", "Sitka Text", Cambria, Georgia, serif;
}

/* The frame */
.brand { font-family: var(--font-heading); font-size: 1.2rem }
.me { --gap: 0.5rem; flex-wrap: nowrap; color: inherit; text-decoration: none; line-height: 1.2 }
.short-form { max-width: 28rem }

/* Signing in */
.lobby { max-width: 28rem; padding-top: 10vh }
.lobby .brand { display: flex; align-items: center; gap: 0.5rem; font-size: 1.75rem; font-weight: 600; text-decoration: none }
.signed-out { visibility: hidden }
.sign-in-again { width: 26rem; border: 0; background: none; box-shadow: none }
.sign-in-again[open] { display: grid; gap: 1rem }
.sign-in-again > .row { order: -1 }
.sign-in-again::backdrop { background: var(--background) }
fieldset[name=code] { display: contents }
