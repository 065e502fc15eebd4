section { margin-top: 2rem }
h2 { margin: 0 0 0.6rem; font-size: 1.25rem }
