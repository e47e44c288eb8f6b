.study-cards { display: grid; grid-template-columns: repeat(auto-fill, minmax(min(20rem, 100%), 1fr)); gap: 1rem; padding: 0; list-style: none }
.study-card { position: relative; display: grid; gap: 0.5rem; align-content: start }
.study-card:hover { border-color: var(--primary) }
.study-card h2 a { color: inherit; text-decoration: none }
.study-card h2 a::after { content: ""; position: absolute; inset: 0 }
