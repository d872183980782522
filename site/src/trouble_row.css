.trouble { display: flex; flex-wrap: wrap; align-items: center; gap: 0.4rem 1.5rem }
.two-lines { flex: 1 1 22rem }
strong :global(a) { color: inherit; overflow-wrap: anywhere }
strong :global(a:not(:hover)) { text-decoration: none }
.why { color: var(--muted-foreground) }
