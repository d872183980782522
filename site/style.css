@import "stet/look";

@palette { color: #0b6e8f; gray: warm }

:root {
  --radius: 0.7rem;
  --font-heading: "Iowan Old Style", Charter, "Bitstream Charter", Georgia, serif;
}

.brand { font-family: var(--font-heading); font-size: 1.15rem }
.brand svg { color: var(--primary-text) }
.account-link { display: flex; align-items: center; gap: 0.5rem; color: inherit; text-decoration: none }

/* Signing in */
.doorway { max-width: 28rem; padding-top: 12vh }
.doorway > hgroup { text-align: center }
.doorway .brand { display: inline-flex; align-items: center; justify-content: center; gap: 0.5rem; font-size: 2rem; color: inherit; text-decoration: none }
.doorway .brand svg { width: 2rem; height: 2rem }
.sign-in { width: 100%; max-width: 24rem; margin-inline: auto }
.signed-out { visibility: hidden }
.sign-in-again { width: 26rem; border: 0; background: none; box-shadow: none }
.sign-in-again[open] { display: grid; gap: 1rem }
.sign-in-again > .row { order: -1 }
.sign-in-again::backdrop { background: var(--background) }
fieldset[name=code] { display: contents }
