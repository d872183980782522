article { width: 100%; max-width: 46rem; margin-inline: auto }
footer { padding-top: 1.5rem; border-top: 1px solid var(--border) }
