.unsent { --gap: .5rem }
q { font-style: italic }
