.candidates { display: grid; gap: 1.25rem; grid-template-columns: repeat(auto-fit, minmax(min(18rem, 100%), 1fr)) }
.candidate { display: grid; grid-template-rows: auto 1fr; gap: .75rem }
.picture { width: 100%; max-width: 14rem; margin-inline: auto }
