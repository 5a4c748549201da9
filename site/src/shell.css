nav a { position: relative }

.count {
  position: absolute;
  inset-block-start: -.2rem;
  inset-inline-end: -.2rem;
  min-width: 1.1rem;
  padding-inline: .25rem;
  border-radius: 1rem;
  background: #a8161f;
  color: white;
  font-size: .7rem;
  line-height: 1.1rem;
  text-align: center;
}
