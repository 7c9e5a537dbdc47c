.figures { display: flex; flex-wrap: wrap; gap: 0.75rem 2rem; margin: 0 }
.figures dt, .figures dd { margin: 0; color: var(--muted-foreground); font-size: 0.8125rem; font-weight: 400 }
.figures dt + dd { color: var(--foreground); font-size: 1.25rem; font-weight: 600 }
.figures dt + .useful { color: var(--primary-text) }
.best b { font-weight: 600; white-space: nowrap }
