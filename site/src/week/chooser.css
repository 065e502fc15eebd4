.search { display: grid; grid-template-columns: 1fr auto; gap: 0.5rem }
.search input { min-width: 0 }
h3 { margin: 0 0 -0.5rem }

.choices { display: grid; grid-template-columns: repeat(auto-fill, minmax(13rem, 1fr)); gap: 0.4rem }

.choice {
  display: grid;
  grid-template-columns: auto 1fr;
  align-items: center;
  gap: 0 0.5rem;
  padding: 0.45rem 0.6rem;
  border: 1px solid transparent;
  border-radius: 10px;
  background: var(--dish-tint);
  line-height: 1.25;
  overflow-wrap: anywhere;
  text-align: start;
}

.choice:hover { border-color: var(--dish-line) }
.choice span { grid-row: span 2; font-size: 1.5rem }
