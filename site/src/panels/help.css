section.hints { border-bottom: 0; color: var(--muted-foreground) }
.hints p { margin: 0 }
.hints b { color: var(--foreground); font-weight: 600 }

.help { width: min(40rem, 100vw - 1rem); max-width: none }
h2 { outline: none }
