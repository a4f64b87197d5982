.riders > li { align-items: center }
.riders > li > * { align-self: center }
.name { min-width: 0; overflow-wrap: anywhere }
.riders label { flex: none }
.takings { font-weight: 600 }
