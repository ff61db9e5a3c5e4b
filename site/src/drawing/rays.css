.rays { pointer-events: none }
line { stroke: var(--clear); opacity: 0.75 }
line[data-heard=echo] { stroke: var(--echo); stroke-dasharray: 26 16 }
circle { fill: none; stroke: var(--foreground) }
