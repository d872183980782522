[role=search] input { width: 100%; max-width: 26rem }

/* A search matches each space in a title, so each has to show. */
.alert, [role=search] ~ :global(.weeks .title) { white-space: pre-wrap; overflow-wrap: anywhere }
