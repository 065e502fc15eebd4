ul { margin: 0; padding: 0; outline: none }
.recipes { display: grid; grid-template-columns: repeat(auto-fill, minmax(18rem, 1fr)); gap: 0.9rem }

.recipe {
  display: grid;
  grid-template-rows: auto 1fr auto;
  overflow: hidden;
  border: 1px solid var(--border);
  border-radius: 14px;
  background: var(--card);
  overflow-wrap: anywhere;
}

.recipe header {
  display: grid;
  grid-template-columns: auto 1fr;
  align-items: center;
  column-gap: 0.6rem;
  padding: 0.7rem 0.9rem;
  background: var(--dish-tint);
}

.recipe header span { grid-row: span 2; font-size: 2rem }
h3 { margin: 0; font-size: 1.15rem }

.needs { padding: 0.6rem 0.9rem; font-size: 0.875rem }
.needs li { display: flex; justify-content: space-between; gap: 1rem }
.needs span { color: var(--muted-foreground); white-space: nowrap }
footer { display: flex; justify-content: space-between; padding: 0 0.6rem 0.7rem 0.9rem }
