.mix-fields { display: grid; gap: 0.5rem }
.mix-fields label, .mix-fields p { display: grid; grid-template-columns: 1fr 6rem; gap: 1rem; align-items: center }
.mix-fields input { width: 100%; text-align: end }
.mix-fields p { padding-top: 0.5rem; border-top: 1px solid var(--border); font-weight: 600 }
.mix-fields output { padding-inline-end: 0.6rem; text-align: end }
