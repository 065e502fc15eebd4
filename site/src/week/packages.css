section { margin-top: 1.5rem }
h2 { margin: 0; font-size: 1.25rem }
ul { margin: 0; padding: 0 }

.lane, .lane-heading {
  display: grid;
  grid-template-columns: var(--margin-width) repeat(7, minmax(0, 1fr));
  align-items: end;
  padding-block: 0.3rem;
  border-bottom: 1px solid var(--border);
}

.lane-heading { position: sticky; top: 0; z-index: 2; background: var(--paper) }
.lane-heading span { color: var(--muted-foreground); font-size: 0.78rem; text-align: center }

.lane { --fill: light-dark(#b2d0ae, #3f6044) }
.is-trouble { --fill: light-dark(#f0c291, #7a5226) }

.label { display: grid; font-size: 0.875rem; line-height: 1.25; overflow-wrap: anywhere }
.label small, .cold { font-size: 0.76rem }
.label button { justify-self: start; min-height: 0; font-size: 0.76rem; text-decoration: underline }

.cell { position: relative; display: flex; align-items: end; height: 2.1rem; font-size: 0.75rem }
i { flex: 1; background: var(--fill) }
.sealed { opacity: 0.4 }
.frozen { background: light-dark(#8dbfea, #2f6594) }
.thawed { background: repeating-linear-gradient(135deg, var(--fill) 0 6px, var(--ice-tint) 6px 9px) }
.turn { position: absolute; top: 50%; right: 0.15rem; display: flex; translate: 0 -50% }

.start, .use, .flag { position: absolute; top: 50%; translate: 0 -50%; white-space: nowrap }
.start { left: 0.3rem; font-weight: 600 }
.start span { font-weight: 400 }

.use, .flag {
  left: 50%;
  z-index: 1;
  padding: 0 0.4rem;
  border: 1px solid var(--fill);
  border-radius: 1rem;
  background: var(--card);
  translate: -50% -50%;
}

.start + .use { translate: -25% -50% }
.flag { border: 0; background: var(--waste-tint); color: var(--waste); font-weight: 600 }

@media (prefers-reduced-motion: no-preference) {
  i { transition: height 0.25s, background-color 0.25s }
}

@media (width < 1240px) {
  .lane, .lane-heading { grid-template-columns: repeat(7, minmax(0, 1fr)) }
  h2, .label { grid-column: 1 / -1; margin-block: 0.25rem }
  .label { display: flex; flex-wrap: wrap; align-items: baseline; gap: 0 0.6rem }
}

@media (width < 1000px) {
  .cell { height: 2.4rem; font-size: 0.68rem }
  .start { top: 22%; z-index: 1 }
  .use, .start + .use { top: 76%; padding-inline: 0.2rem; translate: -50% -50% }
}
