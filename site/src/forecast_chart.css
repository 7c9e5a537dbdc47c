.forecast { margin: 0 }
.plot { position: relative; display: flex; height: 5.5rem; overflow: hidden; border-radius: 4px; background: var(--accent); print-color-adjust: exact }
.tall .plot { height: 10rem }
.phase { display: flex; flex: none; flex-direction: column-reverse }
.phase span { background: var(--kind) }
.week-lines { position: absolute; inset: 0; background-image: linear-gradient(to left, var(--card) 2px, transparent 2px) }
.stop { position: relative; flex: 1; container-type: inline-size; border-inline-start: 2px solid var(--foreground); margin-inline-start: -2px }
.stop span { position: absolute; padding: 0.1rem 0.4rem; border-end-end-radius: 4px; background: var(--foreground); color: var(--background); font-size: 0.75rem; white-space: nowrap }
@container (width < 5.75rem) { .stop span { inset-inline-end: 100%; border-radius: 0 0 0 4px } }
figcaption { display: flex; justify-content: space-between; margin-top: 0.25rem; color: var(--muted-foreground); font-size: 0.75rem }
