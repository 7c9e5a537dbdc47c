.mix-fields { display: grid; gap: 0.5rem }
.mix-fields label, .mix-fields p { display: flex; justify-content: space-between; gap: 1rem; align-items: center; max-width: none; margin: 0 }
.mix-fields input { flex: none; width: 6rem; text-align: end }
.mix-fields p { padding-top: 0.5rem; border-top: 1px solid var(--border); font-weight: 600 }
.mix-fields output { padding-inline-end: 0.6rem; text-align: end }
