.unsent { --gap: .5rem }
q { font-style: italic }
.unsent > button { height: auto; padding-block: .35rem; white-space: normal }
p { margin: 0 }
