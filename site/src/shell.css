.quarter-name { max-width: min(38vw, 14rem); overflow: hidden; text-overflow: ellipsis; white-space: nowrap }
nav a { position: relative }

.count {
  position: absolute;
  inset-block-start: -.2rem;
  inset-inline-end: -.2rem;
  min-width: 1.1rem;
  padding-inline: .25rem;
  border-radius: 1rem;
  background: #a8161f;
  color: white;
  font-size: .7rem;
  line-height: 1.1rem;
  text-align: center;
}

@media (width < 42rem) {
  .count { inset-block-start: .1rem; inset-inline-end: calc(50% - 1.7rem) }
}

/* A tablet has the whole bar in one row, so there's only room for its words. */
@media (42rem <= width < 68rem) {
  .quarter-name { max-width: 15vw }
  nav :global(svg), .user-name { display: none }
}
