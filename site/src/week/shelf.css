.shelf { position: relative; grid-row: span 2; margin-inline-end: 0.5rem }

/* The nights set the height, and the shelf scrolls within it. */
.dishes {
  position: absolute;
  inset: 0;
  display: flex;
  flex-direction: column;
  gap: 3px;
  padding-bottom: 1.5rem;
  mask-image: linear-gradient(to top, transparent, black 1.75rem);
  overflow: auto;
  scrollbar-width: thin;
}

h3 {
  margin: 0.3rem 0.2rem 0;
  color: var(--muted-foreground);
  font: 700 0.68rem/1.5 var(--font-sans);
  letter-spacing: 0.06em;
  text-transform: uppercase;
}

.item {
  display: flex;
  flex: none;
  align-items: center;
  gap: 0.3rem;
  min-height: calc(var(--toggle-size) + 4px);
  padding: 0.1rem 0.35rem;
  border: 1px solid var(--border);
  border-radius: 8px;
  background: var(--card);
  cursor: grab;
  font-size: 0.82rem;
  line-height: 1.15;
  user-select: none;
}

.item:hover { border-color: var(--dish-line); background: var(--dish-tint) }
.picture { font-size: 1rem }
.name { flex: 1; overflow-wrap: anywhere; text-align: start }
small { color: var(--muted-foreground); font-size: 0.7rem; white-space: nowrap }

@media (width < 1240px) {
  .shelf { grid-row: auto; margin: 0 0 0.5rem }

  .dishes {
    position: static;
    flex-direction: row;
    align-items: center;
    padding-bottom: 0.3rem;
    mask-image: none;
  }

  h3 { flex: none; margin: 0 0.3rem }
}
