.verdict { display: grid; gap: 0.35rem }
.verdict > * { margin: 0 }
.verdict h2 { font: 700 1.45rem/1.2 var(--font-heading) }
.verdict p { color: var(--muted-foreground) }
.good h2 { color: var(--going) }
.privacy { display: flex; align-items: center; gap: 0.4rem }
.card > form { margin-top: 0 }
