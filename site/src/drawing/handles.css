.piece, .knob { cursor: grab; outline: none }
.piece:active, .knob:active { cursor: grabbing }
.piece.fillable { cursor: cell }

.piece[aria-pressed=true] :global(.body), .piece:focus-visible :global(.body) { stroke: var(--picked); stroke-width: 22 }
.piece[aria-pressed=true] :global(.bench), .piece:focus-visible :global(.bench) { stroke: var(--picked); stroke-width: 10 }

.outline { fill: none; stroke: var(--speaker); pointer-events: none }
.target { fill: transparent }
.face { fill: var(--floor); stroke: var(--speaker); stroke-width: 8 }
.knob:hover .face { fill: var(--picked) }
.arrow { fill: none; stroke: var(--speaker); stroke-width: 8; stroke-linecap: round; stroke-linejoin: round }
