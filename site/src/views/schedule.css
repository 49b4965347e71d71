.schedule { display: grid; grid-template-columns: minmax(0, 1fr); gap: 0.625rem }
.schedule > header { display: flex; align-items: center; justify-content: space-between; gap: 1rem }
.schedule > header button { flex: none }

.lane > header { display: flex; align-items: center; gap: 0.5rem }
.lane > header > :global(svg) { flex: none }
.lane > header .hint { flex: none; margin-left: auto }
.lane h3 { margin: 0; font-size: 0.9375rem }
.lane h3 button { color: inherit; font: inherit; text-align: left; white-space: normal; text-decoration-color: var(--input) }
