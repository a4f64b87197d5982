.banner { height: clamp(8rem, 27vw, 20rem) }

.welcome {
  display: flex;
  flex-wrap: wrap;
  align-items: start;
  gap: 2rem 4rem;
  max-width: 62rem;
  margin-inline: auto;
  padding: 2.5rem 1.25rem;
}

.pitch { flex: 1 1 22rem; display: grid; gap: 0.75rem }
.pitch > * { margin-block: 0 }
h1 { font-size: clamp(2rem, 6vw, 3.25rem) }
.lead { font-size: 1.2rem; color: var(--muted-foreground) }
ol { display: grid; gap: 0.6rem; padding-top: 0.75rem }
li::marker { color: var(--primary-text); font-weight: 700 }
