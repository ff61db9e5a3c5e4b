svg { display: block; width: 100%; overflow: visible; font-size: 11px }

.blends, [data-heard=voice] { color: var(--clear) }
.echoes, [data-heard=echo] { color: var(--echo) }
.faint, [data-heard=drowned] { color: var(--muted-foreground) }

.zone { fill: currentColor; opacity: 0.13 }
.zone.faint { opacity: 0.07 }
.caption { fill: currentColor; font-weight: 600 }
.caption.blends { text-anchor: middle }
.caption.echoes { text-anchor: end }
.caption.faint { font-weight: 400 }

.axis { fill: none; stroke: var(--muted-foreground); opacity: 0.6 }
.time { fill: var(--muted-foreground); text-anchor: middle }
.level { fill: var(--muted-foreground); text-anchor: end }

.stem path { stroke: currentColor; stroke-width: 2 }
.stem circle { fill: currentColor; stroke: var(--floor); stroke-width: 1.5 }
.stem text { fill: var(--floor); font-weight: 700; text-anchor: middle }

@media (prefers-reduced-motion: no-preference) {
  .stem { transition: translate 350ms ease }
}
