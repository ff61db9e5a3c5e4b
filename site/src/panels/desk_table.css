.setting { font-weight: 600; font-variant-numeric: tabular-nums; white-space: nowrap }
.setting.muted { font-weight: 400 }

.speaker-number {
  display: inline-grid;
  flex: none;
  place-items: center;
  width: 1.35rem;
  height: 1.35rem;
  border: 1px solid var(--speaker);
  border-radius: 0.3rem;
  background: var(--speaker);
  color: var(--floor);
  font-size: 0.85rem;
  font-weight: 700;
  print-color-adjust: exact;
}

.speaker-number.off { border: 1px dashed; background: none; color: var(--muted-foreground) }
