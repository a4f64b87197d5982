svg { display: block; width: 100%; height: auto; margin-inline: auto }

.shadow { fill: #0002 }
.paint { fill: #5f6f43 }
.canvas { fill: #d8c49a }
.trim, .tire { fill: light-dark(#2d2924, #4a443c) }
.lamp { fill: #ffe39b }
.glass { fill: #dfe8e2; transition: fill 0.4s }
.guide { fill: #7d8b7c }

.taken .glass { fill: #fcd98a }
.rider { fill: #3b1d10 }
.mine .glass { fill: #c4521f }
.mine .rider { fill: #fff }
text { fill: #fff; font-size: 11px; font-weight: 700; letter-spacing: 1px; text-anchor: middle }
