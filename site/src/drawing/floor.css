.floor { fill: var(--floor); stroke: var(--wall); paint-order: stroke }
.grid { fill: none; stroke: var(--wall); stroke-opacity: 0.12; stroke-width: 3 }
.ruler { fill: var(--muted-foreground); text-anchor: middle; dominant-baseline: central }
