.alert { display: flex; flex-wrap: wrap; align-items: center; gap: 0.5rem; margin-top: 1rem }
.alert p { flex: 1 1 16rem; margin: 0 }
