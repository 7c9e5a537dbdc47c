.choices > * { margin: 0 }
.stay { display: grid; grid-template-columns: minmax(0, 1fr) auto; gap: 0.5rem }
.stay small { grid-column: 1 / -1 }

/* Save shares a row with just the label and its box, so a message under the box doesn't move it. */
.stay button { grid-area: 1 / 2; align-self: end }
