label { align-content: start; min-width: 0 }
input { min-width: 0 }
.slider > span { display: flex; justify-content: space-between }
output { color: var(--muted-foreground); font-variant-numeric: tabular-nums }
.unit { padding-inline-end: 0.5rem; color: var(--muted-foreground) }
.output { display: grid; grid-template-columns: minmax(0, 1fr); align-content: start }
.output label { margin-bottom: 0.43rem }
.output small { margin-top: 0.43rem }
.option { min-width: 0; white-space: normal; overflow-wrap: anywhere }
