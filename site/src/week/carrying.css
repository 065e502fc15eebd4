.held {
  position: fixed;
  z-index: 10;
  padding: 0.5rem 0.8rem;
  border: 1.5px solid var(--dish-line);
  border-radius: 10px;
  background: var(--dish-tint);
  box-shadow: 0 8px 24px rgb(40 25 0 / 0.25);
  font-weight: 600;
  pointer-events: none;
  rotate: -3deg;
  translate: -50% -70%;
  white-space: nowrap;
}
