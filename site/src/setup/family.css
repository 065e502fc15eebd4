.settings {
  display: grid;
  grid-template-columns: repeat(auto-fill, minmax(min(100%, 32rem), 1fr));
  gap: 1rem;
}

section {
  display: grid;
  grid-template-columns: minmax(0, 1fr);
  align-content: start;
  gap: 0.6rem;
  padding: 1.25rem;
  border: 1px solid var(--border);
  border-radius: 14px;
  background: var(--card);
}

h3 { margin: 0; font-size: 1.25rem }
section p { margin: 0; color: var(--muted-foreground) }
input { flex: 1 1 11rem; width: auto; min-width: 0 }
