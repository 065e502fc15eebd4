.ingredients { display: grid; gap: 0.35rem }
.entry { display: grid; grid-template-columns: 1fr 5.5rem 3rem auto; align-items: center; gap: 0.5rem }
.entry span { overflow-wrap: anywhere }
.entry input { min-width: 0; text-align: end }
