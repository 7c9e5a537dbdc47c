.choices > * { margin: 0 }
.stay { display: grid; grid-template-columns: minmax(0, 1fr) auto; gap: 0.5rem; align-items: end }
.stay small { grid-column: 1 / -1 }
