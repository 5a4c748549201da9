@import "stet/look";

/* The page takes its colors from mud plaster. */
@palette { color: #8f4f24; gray: warm }

:root {
  --background: light-dark(#fbf6ee, #1b1613);
  --font-heading: "Iowan Old Style", Charter, Georgia, serif;
  --font-size: 15px;
}

.short-form { max-width: 26rem }
.error-page { max-width: 32rem; margin-inline: auto; padding: 8vh 1rem 2rem }
.sign-in { width: 100%; max-width: 26rem; margin-inline: auto }
.signed-out { visibility: hidden }
.sign-in-again { width: 28rem; border: 0; background: none; box-shadow: none }
.sign-in-again[open] { display: grid; gap: 1rem }
.sign-in-again > .row { order: -1 }
.sign-in-again::backdrop { background: var(--background) }
