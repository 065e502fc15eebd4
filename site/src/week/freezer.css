.chore {
  margin: 0;
  padding: 0.45rem 0.5rem;
  border-radius: 10px;
  background: var(--ice-tint);
  font-size: 0.78rem;
  line-height: 1.3;
  overflow-wrap: anywhere;
}

button {
  display: block;
  min-height: 0;
  margin-top: 0.25rem;
  font-size: inherit;
  font-weight: 600;
  text-decoration: underline;
}

label { display: flex; align-items: start; gap: 0.4rem; width: auto; font-weight: 400 }
label:has(:disabled) { color: inherit; opacity: 1 }
input { flex: none; margin: 0 }
:checked + .what { color: var(--muted-foreground); text-decoration: line-through }
