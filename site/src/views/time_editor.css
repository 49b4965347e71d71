h2, .hint { min-width: 0; overflow-wrap: anywhere }
.time { display: grid; grid-template-columns: repeat(2, minmax(0, 1fr)); gap: 0.75rem }
.time input { min-width: 0; width: 100% }
