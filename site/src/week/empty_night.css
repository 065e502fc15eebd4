.choose {
  display: flex;
  flex: 1;
  align-items: center;
  justify-content: center;
  gap: 0.2rem;
  min-height: 2.5rem;
  border: 1.5px dashed var(--input);
  border-radius: 10px;
  color: var(--muted-foreground);
  font-size: 0.8rem;
  font-weight: 600;
}

.choose:hover { border-color: var(--primary); color: var(--primary-text) }

.lead {
  margin: 0 0.15rem -0.2rem;
  color: var(--primary-text);
  font-size: 0.68rem;
  font-weight: 700;
  letter-spacing: 0.06em;
  text-transform: uppercase;
}

.offer {
  display: grid;
  align-content: start;
  justify-content: stretch;
  gap: 0.15rem;
  padding: 0.4rem 0.45rem;
  border: 1px solid var(--border);
  border-radius: 10px;
  font-size: 0.8rem;
  line-height: 1.25;
  overflow-wrap: anywhere;
  text-align: start;
  white-space: normal;
}

.offer:hover { border-color: var(--dish-line); background: var(--dish-tint) }
.offer span { color: var(--muted-foreground); font-size: 0.74rem }

@media print {
  .choose { display: none }
}
