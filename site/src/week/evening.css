.people { display: flex; flex: 1 1 9rem; flex-wrap: wrap; gap: 2px }

.person, .cart {
  display: grid;
  place-items: center;
  width: var(--toggle-size);
  height: var(--toggle-size);
  min-height: 0;
  padding: 0;
  border: 1px dashed var(--input);
  border-radius: 50%;
  background: none;
  box-shadow: none;
  color: var(--muted-foreground);
  font-size: 0.7rem;
  font-weight: 600;
  cursor: pointer;
}

.person[aria-pressed="false"] { text-decoration: line-through }

.person[aria-pressed="true"], .has-guests {
  border-color: transparent;
  background: color-mix(in oklab, var(--primary) 18%, var(--card));
  color: var(--foreground);
}

.guests { appearance: none; line-height: calc(var(--toggle-size) - 2px); text-align: center }

.cart[aria-pressed="true"] {
  border-color: transparent;
  background: var(--primary);
  color: var(--primary-foreground);
}

.cart :global(svg), .pace :global(svg) { width: 0.85rem; height: 0.85rem }

.pace { display: flex; align-items: center; gap: 2px; color: var(--muted-foreground) }

.pace select {
  height: var(--toggle-size);
  min-height: 0;
  padding-block: 0;
  padding-inline: 0.3rem;
  border: 0;
  background-color: var(--card);
  background-image: none;
  cursor: pointer;
  text-decoration: underline dotted;
  box-shadow: none;
  color: inherit;
  font-size: 0.8rem;
}
