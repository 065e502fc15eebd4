header { display: flex; align-items: start; justify-content: space-between }
h3 { margin: 0; font-size: 1.25rem }

h4 {
  margin: 0.8rem 0 0.15rem;
  border-bottom: 1px solid var(--border);
  color: var(--primary-text);
  font: 700 0.68rem/1.9 var(--font-sans);
  letter-spacing: 0.08em;
  text-transform: uppercase;
}

.item {
  display: grid;
  grid-template-columns: auto 1fr auto;
  align-items: center;
  gap: 0 0.6rem;
  width: auto;
  padding-block: 0.25rem;
  font-weight: 400;
  line-height: 1.3;
}

.item b { grid-area: 1 / 3 }
.item small { grid-column: 2 / -1; font-size: 0.76rem }
.item:has(:checked) :is(.name, b) { color: var(--muted-foreground); text-decoration: line-through }
.untick { display: block; margin: -0.15rem 0 0.25rem 1.6rem; font-size: 0.76rem }
.at-home { margin: 0.8rem 0 0; font-size: 0.8rem }
