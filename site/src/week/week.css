.board { display: grid; grid-template-columns: var(--margin-width) minmax(0, 1fr) }

/* There's no gap, so that a night is exactly a seventh wide, and what's drawn below lines up. */
.nights {
  display: grid;
  grid-column: -2;
  grid-template-columns: repeat(7, minmax(0, 1fr));
  min-height: 22rem;
  margin: 0;
  padding: 0;
}

.totals { display: flex; margin: 0 0 0 auto; padding: 0; list-style: none }
.totals li { padding-inline: 1rem; font-size: 0.8rem; text-align: center }
.totals li:first-child { border-inline-end: 1px solid var(--input) }
.totals b { display: block; font: 700 1.7rem/1 var(--font-heading) }

@media print, (width < 1240px) {
  .board { grid-template-columns: minmax(0, 1fr) }
}

@media screen and (width < 1000px) {
  .nights { grid-template-columns: repeat(auto-fill, minmax(17rem, 1fr)); gap: 0.6rem }
  .totals { flex: 1 1 20rem; margin: 0 }
  .totals li { flex: 1 }
}
