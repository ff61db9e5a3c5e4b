.sheet-buttons { position: sticky; top: 0; z-index: 3; display: flex; justify-content: end; gap: 0.5rem }
.sheet { display: grid; grid-template-columns: minmax(0, 1fr); gap: 0.6rem; color: var(--foreground) }
.sheet > * { margin: 0 }
h2 { font-size: 2rem; overflow-wrap: anywhere }
h3 { padding-top: 0.75rem; font: 700 1.15rem var(--font-heading) }
.allowance { overflow-wrap: anywhere }
.origin, .conditions { color: var(--muted-foreground); font-size: 0.9rem; overflow-wrap: anywhere }
.sheet :global(.still-plan) { display: block; width: 100%; max-height: 11cm; break-inside: avoid }
.sheet :global(td) { font-size: 1.1rem }

@media screen {
  .sheets { width: min(52rem, 100vw - 1rem); max-width: none; padding: 1rem; background: var(--paper) }
  .sheet { margin-top: 1rem; padding: clamp(1rem, 4vw, 2.5rem); background: white; box-shadow: 0 1px 6px #0003 }
}

@media screen and (max-width: 640px) {
  .sheets { padding-inline: 0.4rem }
  .sheet :global(td) { font-size: 1rem }
}

@media print {
  .sheet-buttons { display: none }
  .sheet { background: none }
  .sheet + .sheet { break-before: page }
}
