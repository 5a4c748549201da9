.preview { width: 11rem; margin-inline: auto }

/* Each answer is a tile that's easy to hit with a thumb, and its unseen radio button covers it. */
.choices { display: flex; flex-flow: row wrap; gap: .35rem; align-items: stretch; margin: 0; padding: 0; border: 0 }
.choices legend { margin-bottom: .3rem; padding: 0; font-weight: 600 }
.choices input { position: absolute; inset: 0; width: 100%; height: 100%; margin: 0; opacity: 0; cursor: pointer }
.choices span { font-size: .75rem }

.choices label {
  position: relative;
  display: flex;
  flex: 1 1 0;
  flex-direction: column;
  align-items: center;
  gap: 0;
  margin: 0;
  padding: .5rem .1rem;
  border: 1px solid var(--input);
  border-radius: var(--radius);
  text-align: center;
}

.choices label:has(:checked) { border-color: var(--primary); background: var(--primary); color: var(--primary-foreground) }
.choices label:has(:focus-visible) { outline: 2px solid var(--ring); outline-offset: 2px }
.choices :global(.field-error) { order: 1; flex-basis: 100% }
.choices.follow-up { margin-top: -.5rem }
.follow-up legend { color: var(--muted-foreground); font-weight: 400 }
