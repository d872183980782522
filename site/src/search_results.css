ol { max-width: 48rem }
li { padding-block: 0.8rem }
.two-lines { gap: 0.3rem; justify-items: start }
.title { font-size: 1.05rem; font-weight: 600 }
a.title:not(:hover) { text-decoration: none }
.title, .passage { white-space: pre-wrap; overflow-wrap: anywhere }
.passage { max-width: none; margin: 0 }
mark { font-weight: 600; background: color-mix(in srgb, var(--warning) 28%, transparent) }
