.targets { min-width: 0 }
.targets label { padding-block: .2rem; overflow-wrap: anywhere }
.targets small { display: block }
