.summary { display: flex; flex-wrap: wrap; align-items: center; justify-content: space-between; gap: 0.5rem 1rem }
hgroup { flex: 1 1 20rem }
h2 { margin: 0; font-size: 1.6rem; line-height: 1.2 }
h2.has-echo { color: var(--echo) }
p { margin: 0.1rem 0 0; color: var(--muted-foreground) }

.legend { display: flex; flex-wrap: wrap; gap: 0.25rem 1rem; margin: 0; padding: 0; list-style: none }
.legend li { display: flex; align-items: center; gap: 0.3rem; margin: 0; white-space: nowrap }
.legend svg { width: 1rem; height: 1rem }
.legend b { font-variant-numeric: tabular-nums }
