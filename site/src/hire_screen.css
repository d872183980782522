.suggestion { display: flex; flex-wrap: wrap; align-items: center; gap: 0.6rem; padding: 0.6rem 0.9rem; border-radius: var(--radius); background: var(--selected) }
.suggestion p { flex: 1 1 14rem; max-width: none; margin: 0 }
.suggestion button { background: var(--card); box-shadow: 0 0 0 1px var(--border) }

/* In a phone's narrow column, the date shrinks to stay on one line. */
.last-day { container-type: inline-size }
.last-day span { white-space: nowrap; font-size: min(1em, 15cqi) }
