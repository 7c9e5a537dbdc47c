.steps { display: grid; grid-template-columns: minmax(0, 1fr); gap: 1rem; margin: 0; padding: 0; list-style: none }
.steps > li { --gap: 0.5rem; margin: 0; overflow-wrap: anywhere }
.worked b { color: var(--primary-text); font-weight: 600 }
