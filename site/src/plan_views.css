.steps { margin: 0; padding: 0; list-style: none }
.step { --gap: 0.5rem; margin: 0 0 1rem; overflow-wrap: anywhere }
.worked b { color: var(--primary-text); font-weight: 600 }
