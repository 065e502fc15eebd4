.night {
  position: relative;
  display: flex;
  flex-direction: column;
  gap: 0.4rem;
  min-width: 0;
  margin-inline: 3px;
  padding: 0.5rem 0.4rem 0.4rem;
  border: 1px solid var(--border);
  border-radius: 14px;
  background: var(--card);
  box-shadow: 0 1px 2px rgb(60 40 10 / 0.06);
  outline: none;
}

.has-warning { border-color: var(--caution) }
.is-target { border-color: var(--primary); box-shadow: 0 0 0 3px var(--primary) }
.is-rushed { background: var(--caution-tint) }
.is-rushed.is-target { border-color: var(--caution); box-shadow: 0 0 0 3px var(--caution) }

.is-rushed::before {
  position: absolute;
  top: -0.75rem;
  left: 50%;
  padding-inline: 0.5rem;
  border-radius: 1rem;
  background: var(--caution);
  color: var(--card);
  content: "Too rushed";
  font-size: 0.72rem;
  font-weight: 600;
  translate: -50%;
  white-space: nowrap;
}

header { display: flex; justify-content: space-between; padding-inline: 0.15rem }
h3 { margin: 0; font-size: 1.05rem; line-height: 1.2 }
h3 small { display: block; color: var(--muted-foreground); font: 0.75rem var(--font-sans) }

.today {
  position: absolute;
  top: -0.65rem;
  left: 0.5rem;
  padding-inline: 0.5rem;
  border-radius: 1rem;
  background: var(--primary);
  color: var(--primary-foreground);
  font-size: 0.68rem;
  font-weight: 600;
  line-height: 1.05rem;
}

.evening { display: flex; flex-wrap: wrap; justify-content: space-between; row-gap: 0.2rem }

.note {
  padding: 0.45rem 0.5rem;
  border-radius: 10px;
  background: var(--caution-tint);
  font-size: 0.78rem;
  line-height: 1.3;
  overflow-wrap: anywhere;
}

.note p { margin: 0 }
.note :global(svg) { display: inline; margin-inline-end: 0.3em; color: var(--caution) }

.note button {
  display: block;
  margin-top: 0.25rem;
  font-size: inherit;
  font-weight: 600;
  text-align: start;
  text-decoration: underline;
  white-space: normal;
}

@media screen and (width < 1000px) {
  .night { margin: 0; padding: 0.75rem }
}
