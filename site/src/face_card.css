.card { --gap: .75rem; display: flex; flex-direction: column }
.card > button { width: 100%; min-height: 2.75rem; margin-top: auto }
.heading { display: grid; gap: .35rem; justify-items: start }
.picture { width: 100%; max-width: 14rem; margin-inline: auto }

@media (width < 42rem) {
  .picture.blank { display: none }
}
