.overview { display: grid; gap: 2rem; align-items: start; margin-top: 2rem }
.overview > *, .advice > * { min-width: 0; margin: 0 }
.advice { display: grid; gap: 1.75rem }
.next-visit { --gap: .6rem }
.next-visit h3 { font: 700 1.6rem var(--font-heading) }

/* The zoom buttons go under the plan, since they'd cover houses in its corner. */
.overview :global(.zoomable-buttons) { position: static; display: flex; flex-direction: row; width: fit-content; margin: .5rem 0 0 auto }

@media (min-width: 42rem) {
  .stats { display: grid; grid-template-columns: repeat(4, minmax(max-content, 1fr)); column-gap: 1.5rem }
}

@media (min-width: 60rem) {
  .overview { grid-template-columns: 1fr 22rem }
}

/* Someone on a phone is most likely in the lane, and wants the next house before anything else. */
@media (width < 60rem) {
  .advice { display: contents }
  .next-visit { order: -1 }
}
