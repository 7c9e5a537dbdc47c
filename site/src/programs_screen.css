.programs { display: grid; grid-template-columns: repeat(auto-fill, minmax(min(22rem, 100%), 1fr)); gap: 1rem; align-items: start }
.kinds { display: grid; gap: 0.5rem }
.kind { display: grid; grid-template-columns: 1fr 6rem 2.25rem; gap: 0.5rem; align-items: start }
.kind b { font-weight: 500 }
.kind input { width: 100% }
