.prose { display: grid; gap: 1rem; font-size: 1.08rem; line-height: 1.65; overflow-wrap: anywhere }
.prose > * { margin: 0 }
.prose h2 { margin-top: 0.75rem; font-size: 1.25rem }
.prose ul { padding-inline-start: 1.4rem; list-style: disc }
