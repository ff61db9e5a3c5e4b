.wave { fill: none; stroke: var(--speaker); stroke-linecap: round; pointer-events: none }
.wave.voice { stroke: var(--pulpit) }
.glow { opacity: 0.2 }
