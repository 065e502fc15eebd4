.modal { width: 36rem; max-width: calc(100vw - 1.5rem) }
.roomy { width: 48rem }
.contents { display: grid; grid-template-columns: minmax(0, 1fr); gap: 1rem }
header { display: flex; align-items: center; justify-content: space-between }
h2 { margin: 0; font-size: 1.4rem }
