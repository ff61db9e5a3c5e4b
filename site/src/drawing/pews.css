.bench { fill: var(--wood) }
.backrest { stroke: var(--wood-edge); stroke-width: 9; stroke-linecap: round }
.name { font-size: 26px; fill: var(--muted-foreground); text-anchor: middle; dominant-baseline: central }

.unused .bench { fill: transparent; stroke: var(--wood-edge); stroke-width: 3; stroke-dasharray: 10 9 }
.unused .backrest { display: none }
.unused .name { opacity: 0.5 }

.seat[data-verdict=clear] { fill: var(--clear) }
.seat[data-verdict=echo] { fill: var(--echo) }
.seat[data-verdict=quiet] { fill: var(--floor); stroke: var(--quiet); stroke-width: 8 }
.seat[data-verdict=loud] { fill: var(--loud) }
