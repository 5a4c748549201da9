.button { max-width: 100%; height: auto; padding-block: .4rem; white-space: normal; overflow-wrap: anywhere }
