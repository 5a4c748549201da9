.quarters { display: grid; gap: 1.25rem; grid-template-columns: repeat(auto-fill, minmax(min(21rem, 100%), 1fr)) }
.card { color: inherit; text-decoration: none }
.card:hover { border-color: var(--primary) }
