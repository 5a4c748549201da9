.report { --gap: .5rem; padding: .8rem 1rem; border: 1px solid var(--border); border-radius: var(--radius); background: var(--card) }
q { font-style: italic; overflow-wrap: anywhere }
