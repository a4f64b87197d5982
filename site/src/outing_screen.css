.heading { display: grid; gap: 0.5rem }
.heading > * { margin: 0 }
.heading > .banner { height: clamp(6rem, 16vw, 13rem); margin-bottom: 0.5rem; border-radius: calc(var(--radius) * 1.6); object-position: 50% 58% }

.facts { display: flex; flex-wrap: wrap; gap: 0.3rem 1.5rem; padding: 0; list-style: none; color: var(--muted-foreground) }
.facts li { display: flex; align-items: center; gap: 0.4rem; margin: 0; overflow-wrap: anywhere }

.outing { display: grid; grid-template-columns: minmax(0, 1fr); align-items: start; gap: 1rem }
.outing:not(.has-group) { max-width: 40rem }
.idle, .actions { order: 1 }
.has-group .actions { justify-content: center }
.notes { white-space: pre-line }

@media (min-width: 56rem) {
  .has-group { grid-template-columns: minmax(0, 1fr) 24rem }
  .has-group .personal { order: 1 }
}
