.days { --gap: 1.5rem }
section > header { display: flex; flex-wrap: wrap; align-items: baseline; justify-content: space-between; gap: 0.25rem 1rem; margin-bottom: 0.5rem }
.later { border-style: dashed; background: none; box-shadow: none }
.with-aside > .overall { --gap: 0.75rem }
progress { width: 100% }
.own-teams { overflow-wrap: anywhere }
