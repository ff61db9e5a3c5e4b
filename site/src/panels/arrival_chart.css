svg { display: block; width: 100%; overflow: visible; font-size: 11px }

.blends, [data-heard=voice] { color: var(--clear) }
.echoes, [data-heard=echo] { color: var(--echo) }
.faint, [data-heard=drowned] { color: var(--muted-foreground) }

.zone { fill: currentColor; opacity: 0.13 }
.zone.faint { opacity: 0.07 }
.caption { fill: currentColor; font-weight: 600 }
.caption.blends { text-anchor: middle }
.caption.echoes { text-anchor: end }
.caption.faint { stroke: color-mix(in srgb, currentColor 7%, var(--floor)); stroke-width: 7; stroke-linejoin: round; paint-order: stroke; font-weight: 400 }

.axis { fill: none; stroke: var(--muted-foreground); opacity: 0.6 }
.time { fill: var(--muted-foreground); text-anchor: middle }
/* The unit hangs to the right, clear of the number before. */
.time.last { text-anchor: start; translate: -10px }
.level { fill: var(--muted-foreground); text-anchor: end }

.stem path { stroke: currentColor; stroke-width: 2 }
.stem line { stroke: currentColor }
.stem circle { fill: currentColor }
.dot circle { fill: currentColor; stroke: var(--floor); stroke-width: 1.5 }
.dot text { fill: var(--floor); font-weight: 700; letter-spacing: -0.4px; text-anchor: middle }

@media (prefers-reduced-motion: no-preference) {
  .glides { transition: translate 350ms ease }
}
