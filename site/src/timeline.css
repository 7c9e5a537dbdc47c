.timeline { display: grid; gap: 0.5rem; margin: 0; padding: 0; list-style: none }
.timeline li { display: grid; gap: 0.25rem 1rem; align-items: center; margin: 0; font-weight: 500 }
.lane { position: relative; height: 1.5rem; border-radius: 4px; background: var(--secondary) }
.lane span { position: absolute; inset-block: 0; border-radius: 4px; background: var(--primary) }
.lane .waiting { border: 2px dashed var(--ring); background: var(--selected) }
.axis { display: flex; justify-content: space-between; color: var(--muted-foreground); font-weight: 400 }

@media (width >= 40rem) { .timeline li { grid-template-columns: 16rem 1fr } }
