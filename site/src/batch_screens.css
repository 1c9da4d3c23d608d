input[type=search] { flex: 0 1 20rem }
.batches { display: grid; grid-template-columns: repeat(auto-fill, minmax(min(20rem, 100%), 1fr)); gap: 1rem }
.batch-card { position: relative; align-content: start }
.batch-card:hover { border-color: var(--primary) }
.batch-card h2 { font-size: 1.25rem }
.batch-card a { color: inherit; text-decoration: none }

/* The link covers its whole card. */
.batch-card a::after { content: ""; position: absolute; inset: 0 }
