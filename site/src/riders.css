.riders > li { align-items: center }
.riders > li > * { align-self: center }
.name, .due { min-width: 0; overflow-wrap: anywhere }
.riders label, .riders button { flex: none }
.takings { font-weight: 600 }
