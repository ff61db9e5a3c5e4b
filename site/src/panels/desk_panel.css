.advice { display: grid; gap: 0.4rem; margin: 0; padding: 0.6rem 0.75rem; border-radius: var(--radius); background: var(--paper); list-style: none }
.advice li { display: flex; gap: 0.5rem; margin: 0; overflow-wrap: anywhere }
.advice :global(svg) { flex: none; margin-top: 0.15rem; color: var(--loud) }
