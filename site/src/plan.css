.plan { display: block; width: 100%; background: light-dark(#f1e6d2, #241d18) }
a { text-decoration: none }

.house rect { fill: light-dark(#fffcf6, #1b1613); stroke: light-dark(#cdb99c, #54463a); stroke-width: 1.5 }
.house-partly_surveyed rect { fill: light-dark(#f0dcbc, #372b21) }
.house-surveyed rect { fill: light-dark(#e5c9a0, #493726) }
.house:hover rect { stroke: var(--primary); stroke-width: 3 }
.house text { fill: var(--foreground); font-size: 17px; text-anchor: middle }
.house .house-number { font: 700 24px var(--font-heading) }

.next circle { fill: var(--primary) }
.next .house-number { fill: var(--primary-foreground) }

/* Widths and dashes tell the verdicts apart for those who can't go by color. */
.stroke { fill: none; stroke: var(--verdict); stroke-width: 6 }
.verdict-both_sides .stroke { stroke-width: 15 }
.verdict-half_told .stroke { stroke-width: 11; stroke-dasharray: 12 4 }
.verdict-one_side .stroke { stroke-width: 10 }
.verdict-half_seen .stroke { stroke-dasharray: 12 4 }
.verdict-unseen .stroke { stroke-dasharray: 3 5 }
.target { stroke: transparent; stroke-width: 28; stroke-linecap: round }
.wall:hover .target { stroke: color-mix(in srgb, var(--verdict) 25%, transparent) }

.legend { display: grid; grid-template-columns: repeat(auto-fill, minmax(14rem, 1fr)); gap: .35rem 1rem; margin: 0; padding: 0; list-style: none }
.legend li { display: flex; align-items: center; gap: .5rem }
.legend svg { width: 2.2rem; flex: none }
