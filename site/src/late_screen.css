article { padding-bottom: 0.5rem }
article hgroup { display: flex; flex-wrap: wrap; align-items: center; justify-content: space-between; gap: 0.4rem 1rem; padding-bottom: 0.9rem; border-bottom: 1px solid var(--border) }
h2 a { color: inherit; overflow-wrap: anywhere }
h2 a:not(:hover) { text-decoration: none }
