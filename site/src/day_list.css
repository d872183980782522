li { position: relative; display: grid; grid-template-columns: auto minmax(0, 1fr) auto; gap: 1rem; padding-block: 0.9rem }
.title { font-size: 1.05rem; font-weight: 600; color: var(--muted-foreground); text-decoration: none; overflow-wrap: anywhere }
.ready:not(.done) .title { color: var(--foreground) }

/* The title's link covers its whole row. */
a.title::after { content: ""; position: absolute; inset: 0 }
a.title:hover { text-decoration: underline }

.mark { display: grid; place-items: center; width: 2.25rem; height: 2.25rem; border-radius: 50%; color: var(--muted-foreground); background: var(--muted) }
.ready .mark { color: var(--primary-text); background: none; box-shadow: inset 0 0 0 2px var(--primary-text) }
.done .mark { color: var(--primary-foreground); background: var(--primary); box-shadow: none }
