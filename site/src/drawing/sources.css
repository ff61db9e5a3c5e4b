.beam { pointer-events: none }
.beam.faint { opacity: 0.2 }
.beam-color { stop-color: var(--speaker) }

.body { stroke: var(--floor); stroke-width: 12; stroke-linejoin: round; paint-order: stroke }
.pulpit .body { fill: var(--pulpit) }
.cross { stroke: var(--floor); stroke-width: 10; stroke-linecap: round }

.speaker .body { fill: var(--speaker) }
.digit { fill: var(--floor); font-size: 44px; font-weight: 700; text-anchor: middle; dominant-baseline: central }
.off .body { fill: var(--floor); stroke: var(--muted-foreground); stroke-width: 8; stroke-dasharray: 12 9; stroke-linejoin: miter }
.off .digit { fill: var(--muted-foreground) }
