.application { --gap: 0.75rem }
.application p { max-width: none; margin-block: 0 }
.needs { display: grid; gap: 0.375rem; padding: 0.75rem; border-radius: var(--radius); background: var(--muted) }
.message { padding-inline-start: 0.75rem; border-inline-start: 2px solid var(--border) }
.message b, .needs b { font-weight: 600 }
.heading { display: grid; gap: 0.25rem }
