@import "stet/look";

/* The page takes its colors from mud plaster. */
@palette { color: #8f4f24; gray: warm }

:root {
  --background: light-dark(#fbf6ee, #1b1613);
  --font-heading: "Iowan Old Style", Charter, Georgia, serif;
  --font-size: 15px;
}

.notice { display: flex; flex-wrap: wrap; align-items: center; gap: .75rem }
.notice > :first-child { flex: 1 1 18rem }
.unsent-note, .draft-note { display: block; padding: .6rem 1rem; background: var(--primary); color: var(--primary-foreground); text-align: center }
.form-dialog { width: 36rem }
.short-form { max-width: 26rem }
.error-page { max-width: 32rem; margin-inline: auto; padding: 8vh 1rem 2rem }
.sign-in { width: 100%; max-width: 26rem; margin-inline: auto }
.signed-out { visibility: hidden }
.sign-in-again { width: 28rem; border: 0; background: none; box-shadow: none }
.sign-in-again[open] { display: grid; gap: 1rem }
.sign-in-again > .row { order: -1 }
.sign-in-again::backdrop { background: var(--background) }

/* Each verdict has one color, on the plan and everywhere else. */
.verdict-both_sides { --verdict: light-dark(#a8161f, #ff7b7b) }
.verdict-half_told { --verdict: light-dark(#dd6408, #ffa04d) }
.verdict-one_side { --verdict: light-dark(#b98c00, #e8c547) }
.verdict-half_seen { --verdict: light-dark(#4f7cac, #8fb6e0) }
.verdict-unseen { --verdict: light-dark(#93867a, #8d8177) }
.verdict-sound { --verdict: light-dark(#22794d, #5fc48f) }

.badge.verdict {
  background: color-mix(in srgb, var(--verdict) 16%, var(--card));
  color: color-mix(in srgb, var(--verdict) 62%, var(--foreground));
}

.findings { display: grid; gap: .15rem; margin: 0; padding: 0; list-style: none }
.findings .status { white-space: normal }

/* Damage that counts, though none of the reports beside it need say so. */
.aside { --gap: .35rem; padding: .8rem 1rem; border: 1px dashed var(--input); border-radius: var(--radius); overflow-wrap: anywhere }

/* Names are typed by people, and one long word mustn't widen the page. */
main :is(h1, h2, h3, p, li) { overflow-wrap: anywhere }

h2 > a { color: inherit; text-decoration-color: color-mix(in srgb, currentColor 30%, transparent) }

@media print {
  .screen-only { display: none }
}
