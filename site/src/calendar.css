.weeks, .week { display: grid; gap: 0.6rem }
.weeks { margin-top: 1rem }
.week { margin: 0; padding: 0; list-style: none }

.day {
  display: grid; grid-template-columns: 1fr auto; align-content: start; align-items: baseline; gap: 0.45rem 0.25rem;
  margin: 0; padding: 0.7rem;
  border: 1px solid var(--border); border-radius: var(--radius); background: var(--card);
}
.day[aria-current] { border-color: var(--primary-text); box-shadow: 0 0 0 1px var(--primary-text) }
.day[aria-current] h3 { color: var(--primary-text) }
.day.free { border-style: dashed; background: none; color: var(--muted-foreground) }
h3 { font: 600 0.85rem var(--font-sans) }
progress { grid-column: 1 / -1; width: 100%; height: 0.25rem }

.post { grid-column: 1 / -1; display: grid; gap: 0.15rem; padding: 0.5rem 0.6rem; border-radius: calc(var(--radius) * 0.6); background: var(--selected) }
.post.done { background: var(--success-soft) }
.post.late { background: var(--warning-soft) }
.title { font-size: 0.88rem; font-weight: 550; line-height: 1.3; overflow-wrap: anywhere }
a.title:not(:hover) { text-decoration: none }
.state { display: flex; align-items: center; gap: 0.25rem }

@media (min-width: 52rem) { .week { grid-template-columns: repeat(5, minmax(0, 1fr)) } }
@media (max-width: 51.99rem) { .day.free { display: none } }
