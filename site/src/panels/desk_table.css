.setting { font-weight: 600; font-variant-numeric: tabular-nums; white-space: nowrap }
.setting.muted { font-weight: 400 }

.speaker-number {
  display: inline-grid;
  flex: none;
  place-items: center;
  width: 1.35rem;
  height: 1.35rem;
  border: 1px solid var(--speaker);
  border-radius: 0.3rem;
  background: var(--speaker);
  color: var(--floor);
  font-size: 0.85rem;
  font-weight: 700;
  print-color-adjust: exact;
}

.speaker-number.off { border: 1px dashed; background: none; color: var(--muted-foreground) }

/* A long name wraps, so that it can't push the figures off a phone's screen. */
:global(.desk-table td:first-child) { white-space: normal; overflow-wrap: anywhere }

/* An output's figures stay on the line of its name, however many speakers are under it. */
:global(.desk-table tr:has(.output-name) > td) { padding-block: 0.55rem; vertical-align: baseline }
ul { display: grid; gap: 0.4rem; margin: 0.4rem 0 0 0.1rem; padding: 0 0 0 0.6rem; border-inline-start: 2px solid var(--speaker); list-style: none }
li { display: flex; align-items: center; gap: 0.5rem; margin: 0 }
.switched-off { flex: none; color: var(--muted-foreground) }
