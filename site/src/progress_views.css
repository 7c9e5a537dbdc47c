.tallies { display: grid; gap: 1rem; margin: 0; padding: 0; list-style: none }
.tallies li { display: grid; grid-template-columns: 1fr auto; gap: 0.3rem 1rem; margin: 0 }
.tallies b { font-weight: 600; font-variant-numeric: tabular-nums }
.tallies .bar, .tallies small { grid-column: 1 / -1 }
.tallies .bar { gap: 0; height: 0.875rem }
.tallies .booked { background: repeating-linear-gradient(135deg, var(--kind) 0 2px, color-mix(in srgb, var(--kind) 25%, transparent) 2px 6px) }
