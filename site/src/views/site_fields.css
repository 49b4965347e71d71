section { display: grid; grid-template-columns: minmax(0, 1fr); gap: 0.5rem }
section + section { padding-top: 1rem; border-top: 1px solid var(--border) }
.side-by-side { display: grid; grid-auto-flow: column; grid-auto-columns: minmax(0, 1fr); align-items: end; gap: 0.75rem }
.side-by-side input { min-width: 0; width: 100% }
.link-state, .total { display: flex; align-items: center; gap: 0.5rem }
.link-state label, .total p { flex: 1 }
.short { width: 3.75rem }
