.match { position: relative; display: grid; grid-template-columns: auto minmax(0, 28rem) minmax(0, 1fr); gap: 1rem; align-items: center }
.match > * { margin: 0 }
.match:hover { border-color: var(--ring) }
.match h2 a { color: inherit; text-decoration: none }

/* The title's link covers the whole card. */
.match h2 a::after { content: ""; position: absolute; inset: 0; z-index: 1 }
.rank { display: grid; place-items: center; align-self: start; width: 2rem; height: 2rem; border-radius: 50%; background: var(--secondary); font-weight: 600 }
.top .rank { background: var(--primary); color: var(--primary-foreground) }
.to-find { margin-bottom: 1rem }
.uncounted { --kind: var(--accent) }

@media (width < 56rem) {
  .match { grid-template-columns: auto minmax(0, 1fr) }
  .chart { grid-column: 1 / -1 }
}
