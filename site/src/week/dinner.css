.dinner {
  position: relative;
  display: flex;
  flex: 1;
  flex-direction: column;
  gap: 0.45rem;
  padding: 0.5rem;
  border-radius: 10px;
  background: var(--dish-tint, var(--muted));
  font-size: 0.78rem;
  line-height: 1.3;
  overflow-wrap: anywhere;
}

.corner { position: absolute; top: 0.2rem; right: 0.2rem }
.title { flex: 1; cursor: grab; user-select: none }
.title:has(+ .arrival) { flex: none }
.picture { display: block; font-size: 2.1rem; line-height: 1.25 }
h4 { margin: 0; font: 700 1rem/1.15 var(--font-heading) }
small { color: inherit; font-size: inherit; opacity: 0.75 }

.arrival { margin: 0 }
.arrival :global(svg) { display: inline; margin-inline-end: 0.25em }

.dots { display: flex; flex-wrap: wrap; gap: 2px; margin-top: auto }

.dot {
  flex: none;
  width: 11px;
  height: 11px;
  border: 2.5px solid var(--dish-line);
  border-radius: 50%;
  background: var(--card);
}

.dot.tonight { background: var(--dish-line) }
.dot.frozen { border: 0; border-radius: 3px; background: var(--ice) }

.dot.lunch {
  border: 0;
  border-radius: 0;
  background: var(--dish-line);
  clip-path: polygon(50% 0, 100% 100%, 0 100%);
}

.dot.wasted {
  border: 0;
  border-radius: 0;
  background: var(--waste);
  clip-path: polygon(20% 0, 50% 30%, 80% 0, 100% 20%, 70% 50%, 100% 80%, 80% 100%, 50% 70%,
    20% 100%, 0 80%, 30% 50%, 0 20%);
}

.outcomes { display: flex; flex-wrap: wrap; gap: 0 0.5rem; margin: 0; padding: 0 }
.outcomes li { display: flex; align-items: center; gap: 0.1rem }
.outcomes .dot { scale: 0.7 }

.controls { display: flex; flex-wrap: wrap-reverse; gap: 0.35rem 1rem }
label { display: flex; align-items: center; gap: 0.3rem; font-size: inherit; font-weight: 400 }
input { margin: 0 }

select {
  flex: 1 1 7rem;
  height: calc(var(--toggle-size) + 2px);
  min-height: 0;
  padding-block: 0;
  padding-inline-start: 0.5rem;
  border-color: transparent;
  font-size: inherit;
}

.lunches { overflow-wrap: normal }
.lunches select { flex: none; width: auto; padding-inline-start: 0.3rem }

@media screen and (width < 1000px) {
  .dinner { padding: 0.75rem; font-size: 0.875rem }
  .picture { float: left; margin-inline-end: 0.6rem }
  select { flex-grow: 0 }
}

@media print {
  .controls { display: none }
}
