.page { max-width: 96rem; margin-inline: auto; padding: 0 1.25rem 4rem }

.masthead {
  display: flex;
  flex-wrap: wrap;
  align-items: center;
  gap: 0.25rem 2.5rem;
  padding-block: 0.6rem;
  border-bottom: 1px solid var(--border);
}

h1 { margin: 0; font-size: 1.35rem }
h1 em { color: var(--primary-text); font-weight: 400 }

.screens { width: auto; border: 0; box-shadow: none }
.panel { margin: 0; padding: 0 }
.history { display: flex; margin-inline-start: auto }

@media screen and (width < 1000px) {
  .page { padding-inline: 0.75rem }
  .masthead { column-gap: 0; padding-bottom: 0 }
  .screens { order: 1; justify-content: space-between; gap: 0; width: 100% }
}
