@import "stet/look";

@palette { color: #3d6b45; gray: warm }

:root {
  --font-heading: "Iowan Old Style", "Palatino Linotype", Georgia, "Liberation Serif", serif;
  --paper: light-dark(#faf6ee, #181613);
  --ice: light-dark(#1f6fae, #7dbdf0);
  --ice-tint: light-dark(#e1eefa, #1c3042);
  --waste: light-dark(#bb3524, #ff8f7d);
  --waste-tint: light-dark(#fbe3dd, #47231d);
  --caution: light-dark(#a86400, #f0b04a);
  --caution-tint: light-dark(#fff0c7, #40320f);

  /* The recipes and the packages' names share the margin to the left of the seven nights. */
  --margin-width: 12.5rem;
  --toggle-size: 1.5rem;
}

:root, body { background: var(--paper) }
h2, h3 { font-family: var(--font-heading) }
:root:has(:modal) { overflow: hidden }

/* Anything that stands for a dish sets --hue, and gets that dish's colors. */
.dish {
  --dish-tint: light-dark(oklch(0.955 0.035 var(--hue)), oklch(0.31 0.04 var(--hue)));
  --dish-line: light-dark(oklch(0.63 0.13 var(--hue)), oklch(0.76 0.12 var(--hue)));
}

.ice { color: var(--ice) }
.waste { color: var(--waste) }

.screen-header {
  display: flex;
  flex-wrap: wrap;
  align-items: center;
  justify-content: space-between;
  gap: 0.75rem 1rem;
  margin-block: 1.25rem 1rem;
}

.screen-header hgroup { flex: 1 1 20rem }
.screen-header h2 { margin: 0; font-size: 1.7rem; line-height: 1.15 }
.screen-header p { margin: 0; color: var(--muted-foreground) }

.framed {
  margin: 0;
  padding: 0 1rem;
  border: 1px solid var(--border);
  border-radius: 14px;
  background: var(--card);
}

.framed tr { --row-background: var(--card) }

/* Fields that share a line of a form. */
.fields { display: grid; grid-auto-columns: minmax(0, 1fr); grid-auto-flow: column; gap: 0.75rem }
.fields > label { align-content: end; grid-template-columns: minmax(0, 1fr) }

@media screen and (width < 1000px) {
  :root { --toggle-size: 2.1rem }
}

@media print {
  @page { size: landscape }
  :root, body { background: none; print-color-adjust: exact }
  .screen-only { display: none !important }
}
