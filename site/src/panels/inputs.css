label { align-content: start; min-width: 0 }
input { min-width: 0 }
.slider > span { display: flex; justify-content: space-between }
output { color: var(--muted-foreground); font-variant-numeric: tabular-nums }
.unit { padding-inline-end: 0.5rem; color: var(--muted-foreground) }
