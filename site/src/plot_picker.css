.picker { --gap: .4rem }
svg { display: block; width: 100%; background: light-dark(#f8f1e3, #241d18); cursor: crosshair }
path { stroke: light-dark(#e0d2ba, #3a3028); stroke-width: .05 }
text { fill: var(--foreground); font-size: .85px; text-anchor: middle; dominant-baseline: central }
.taken { fill: light-dark(#e5c9a0, #493726); stroke: #a88a62; stroke-width: .08 }
.placed { fill: var(--primary); fill-opacity: .8 }
.cursor { fill: none; stroke-width: .15 }
div:focus-visible .cursor { stroke: var(--foreground) }
