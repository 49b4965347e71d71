h2, .choices div { min-width: 0; overflow-wrap: anywhere }
.choices button { flex: none }
