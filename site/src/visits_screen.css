.visits { display: grid; gap: .6rem; padding: 0; list-style: none }
.visit { display: grid; gap: .75rem 1.5rem; align-items: start; padding: 1rem; border: 1px solid var(--border); border-radius: var(--radius); background: var(--card) }
.visit.best { border-color: var(--primary); box-shadow: 0 0 0 1px var(--primary) }
.heading :is(h2, p) { margin: .1rem 0 0 }
.stack { --gap: .4rem }

@media (min-width: 56rem) {
  .visit { grid-template-columns: 19rem 1fr 15rem }
  .buttons { justify-items: end; align-items: end }
  .buttons :global(.errand) { justify-content: end }
}
