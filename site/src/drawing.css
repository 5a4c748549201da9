.face { display: block; width: 100% }
.plaster { fill: #dcb586 }
.beams { stroke: #8a5f38; stroke-width: 5; stroke-linecap: round }
.ground { stroke: #a98257; stroke-width: 2.5; stroke-linecap: round }
.crack { fill: none; stroke: #42200f; stroke-linejoin: round; stroke-linecap: round }
.damp { fill: #6f8c99 }
.tick { fill: none; stroke: #22794d; stroke-width: 8; stroke-linejoin: round; stroke-linecap: round }
.lean { fill: #42200f }
.lean .inset { fill: #fffaf1; stroke: #a8161f; stroke-width: 2 }
.lean rect { fill: #a8161f }
.unseen .plaster { fill: none; stroke: #a8957f; stroke-width: 2.5; stroke-dasharray: 7 6 }
text { fill: #a8957f; font: 700 52px var(--font-heading); text-anchor: middle }
