.headline { font-size: clamp(1.6rem, 4vw, 2.25rem) }
.headline em { color: var(--primary-text); font-style: normal }
