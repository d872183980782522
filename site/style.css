@import "stet/look";

@palette { color: #0b6e8f; gray: warm }

:root {
  --font-size: 15px;
  --radius: 0.7rem;
  --font-heading: "Iowan Old Style", Charter, "Bitstream Charter", Georgia, serif;
}

.brand { font-family: var(--font-heading); font-size: 1.15rem }
.shell nav .badge { color: var(--warning); background: var(--warning-soft); font-weight: 600 }
.account-link { display: flex; align-items: center; gap: 0.5rem; color: inherit; text-decoration: none }

/* A tablet's top bar has room for a coordinator's five links only without these. */
@media (48rem < width <= 64rem) { .shell > header nav svg, .account-link .wide-only { display: none } }

/* Layouts that several screens share */
h2 { font-family: var(--font-heading); font-size: 1.2rem }
dl.stats { margin-bottom: 1.25rem }
td:has(.avatar) { padding-block: 0.55rem }
a.row-link { font-weight: 600 }
.facts { display: flex; flex-wrap: wrap; align-items: center; gap: 0.25rem 0.5rem }
.two-lines { display: grid; gap: 0.1rem }
.with-aside { display: grid; max-width: none; gap: 2rem; align-items: start; grid-template-columns: minmax(0, 1fr) }
@media (min-width: 56rem) { .with-aside { grid-template-columns: minmax(0, 1fr) 20rem } }
.with-aside > aside { --gap: 1.5rem }
.related { display: grid; gap: 0.4rem; justify-items: start }
.related > * { margin: 0 }
.paper { display: grid; gap: 1.5rem; padding: clamp(1.25rem, 4vw, 2.75rem) }
.paper h1 { margin-bottom: 0.6rem; font-size: clamp(1.5rem, 4vw, 2rem); overflow-wrap: anywhere }
.refusal { width: 100%; max-width: 30rem; margin: 12vh auto }

/* Signing in */
.doorway { max-width: 28rem; padding-top: 12vh }
.doorway > hgroup { margin-bottom: 1rem; text-align: center }
.doorway h1, .refusal h1 { font-size: 1.4rem }
.doorway .brand { display: inline-flex; align-items: center; justify-content: center; gap: 0.5rem; font-size: 2rem; font-weight: 700; color: var(--primary-text); text-decoration: none }
.sign-in { width: 100%; max-width: 24rem; margin-inline: auto }
.signed-out { visibility: hidden }
.sign-in-again { width: 26rem; border: 0; background: none; box-shadow: none }
.sign-in-again[open] { display: grid; gap: 1rem }
.sign-in-again > .row { order: -1 }
.sign-in-again::backdrop { background: var(--background) }
