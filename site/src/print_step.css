.preview { display: grid; grid-template-columns: 1fr 1fr; gap: 1rem; align-items: start }
.alone { display: grid; gap: 0.5rem }
.narrow-corridors { margin-top: 0.5rem }
