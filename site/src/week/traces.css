.traces {
  position: relative;
  display: grid;
  grid-column: -2;
  grid-template-columns: repeat(7, minmax(0, 1fr));
  height: calc(3rem + var(--tracks) * 1.7rem);
}

.tag {
  display: flex;
  align-items: center;
  gap: 0.25em;
  padding: 0.1rem 0.5rem;
  border: 1.5px solid var(--dish-line, currentColor);
  border-radius: 1rem;
  background: var(--dish-tint, var(--card));
  font-size: 0.75rem;
  font-weight: 600;
  white-space: nowrap;
}

.uneaten { display: flex; flex-direction: column; align-items: center }

.uneaten:has(.tag)::before {
  height: 0.8rem;
  border-inline-start: 2px dotted var(--muted-foreground);
  content: "";
}

.trace {
  --thickness: min(2px + var(--portions) * 1.5px, 11px);
  position: absolute;
  top: 0;
  height: calc(3.7rem + var(--track) * 1.7rem);
  border: solid var(--dish-line);
  border-width: 0 var(--thickness) var(--thickness);
  border-radius: 0 0 1.4rem 1.4rem;
}

.from-home { border-left-width: 0; border-bottom-left-radius: 0 }

/* This is the arrowhead, which reaches into the card. */
.trace::after {
  position: absolute;
  top: -9px;
  left: calc(100% + var(--thickness) / 2);
  width: calc(var(--thickness) + 13px);
  height: 13px;
  background: var(--dish-line);
  clip-path: polygon(50% 0, 100% 100%, 0 100%);
  content: "";
  translate: -50%;
}

.trace .tag {
  position: absolute;
  top: calc(100% + var(--thickness) / 2);
  left: 50%;
  z-index: 1;
  translate: -50% -50%;
}

@media screen and (width < 1000px) {
  .traces { display: none }
}
