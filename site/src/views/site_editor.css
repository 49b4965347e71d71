.site-sheet { width: min(32rem, 100vw); max-width: none; padding: 0 }
form { display: flex; flex-direction: column; gap: 0; height: 100% }
header, footer { display: flex; align-items: center; margin: 0; padding: 0.75rem 1.25rem }
header { justify-content: space-between; border-bottom: 1px solid var(--border) }
h2 { margin: 0; overflow-wrap: anywhere }
.fields { display: flex; flex: 1; flex-direction: column; gap: 1.25rem; padding: 1rem 1.25rem; overflow-y: auto }
footer { flex-wrap: wrap; border-top: 1px solid var(--border) }
footer .alert { width: 100%; margin: 0 }
