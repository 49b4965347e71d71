.villages { display: grid; grid-template-columns: minmax(0, 1fr); gap: 0.75rem; overflow-wrap: normal }
.villages > header { display: flex; align-items: center; justify-content: space-between; gap: 1rem }
.villages > header button { flex: none }
.serving { display: flex; flex-wrap: wrap; gap: 0.125rem 0.875rem }
