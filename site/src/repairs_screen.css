.repairs { display: grid; gap: .6rem; padding: 0; list-style: none }

.repair {
  display: grid;
  gap: .75rem 1rem;
  align-items: center;
  padding: .9rem 1rem;
  border: 1px solid var(--border);
  border-radius: var(--radius);
  background: var(--card);
  break-inside: avoid;
}

.repair.verdict-both_sides { border-color: color-mix(in srgb, var(--verdict) 45%, var(--card)) }
.repair.done { border-color: var(--border); background: none }
.heading { --gap: .3rem; justify-items: start }
.face-summary { display: grid; grid-template-columns: 5.5rem 1fr; gap: .75rem; align-items: center; font-size: .85rem }

@media print, (min-width: 64rem) {
  .repair { grid-template-columns: repeat(3, 1fr); grid-auto-flow: column; grid-auto-columns: 8rem }
}

@media print {
  .face-summary { grid-template-columns: 3.5rem 1fr }
}
