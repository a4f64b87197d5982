.riders > li { align-items: center }
.riders > li > * { align-self: center }
.riders > li > div { min-width: 0; overflow-wrap: anywhere }
.riders label, .riders button { flex: none }
.takings { font-weight: 600 }
.takings span { display: block }
