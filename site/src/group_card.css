.figures { display: flex; flex-wrap: wrap; justify-content: space-around; gap: 0.5rem 1rem; text-align: center }
dt { color: var(--muted-foreground) }
dd { margin: 0; font-size: clamp(1.1rem, 4vw, 1.5rem); font-weight: 700 }

.ladder {
  display: grid;
  grid-template-columns: repeat(auto-fill, minmax(6.7rem, 1fr));
  gap: 0.5rem;
  padding: 0;
  list-style: none;
}

li { display: grid; margin: 0; padding: 0.5rem 0.6rem; border: 1px solid var(--border); border-radius: var(--radius) }
li[aria-current] { border-color: var(--going); box-shadow: 0 0 0 1px var(--going); background: color-mix(in srgb, var(--going) 10%, transparent) }
small, s { color: var(--muted-foreground) }
