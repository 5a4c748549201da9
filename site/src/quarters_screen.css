.quarters { display: grid; gap: 1.25rem; grid-template-columns: repeat(auto-fill, minmax(min(21rem, 100%), 1fr)) }
.card { align-content: start; color: inherit; text-decoration: none }
.card:hover { border-color: var(--primary) }

.banner { padding: 1.5rem 1.5rem 0; border-radius: var(--radius); background: light-dark(#f6e6c8, #2b2119) }
.banner img { display: block; width: min(100%, 26rem); margin-inline: auto }
.banner + header { margin-top: 1.75rem }

.bar { display: flex; gap: 2px; height: .7rem; overflow: hidden; border-radius: 1rem; background: var(--muted) }
.bar span { background: var(--verdict) }
.tallies { display: grid; gap: .15rem; margin: 0; padding-inline-start: 1.1rem; list-style: "■  "; font-size: .9rem }
.tallies li::marker { color: var(--verdict) }
