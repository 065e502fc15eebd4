.alert { margin-bottom: 1rem }

.papers {
  display: grid;
  grid-template-columns: repeat(auto-fill, minmax(min(100%, 22rem), 1fr));
  align-items: start;
  gap: 1rem;
}

.paper {
  padding: 1.25rem;
  border: 1px solid var(--border);
  border-radius: 14px;
  background: var(--card);
  break-inside: avoid;
  overflow-wrap: anywhere;
}

.menu {
  padding: 1.75rem;
  outline: 3px double var(--border);
  outline-offset: -0.7rem;
  text-align: center;
}

h3 { margin: 0; font-size: 1.25rem; font-style: italic; font-weight: 400 }
dl { display: block; margin: 0 }

dt {
  margin-top: 1rem;
  color: var(--primary-text);
  font-size: 0.68rem;
  font-weight: 700;
  letter-spacing: 0.12em;
  text-transform: uppercase;
}

dd { margin: 0; font-size: 0.8rem }
.chores { display: grid; justify-items: center; gap: 0.2rem }
.course { font: 1.3rem/1.25 var(--font-heading) }

/* In the store, the lists matter more than the menu. */
@media screen and (width < 760px) {
  .menu { order: 1 }
}

@media print {
  .papers { grid-template-columns: repeat(3, 1fr) }
}
