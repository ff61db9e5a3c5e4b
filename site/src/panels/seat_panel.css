section {
  display: flex;
  flex-wrap: wrap;
  gap: 0.75rem 1rem;
  padding: 0.75rem 1rem;
  border: 1px solid var(--border);
  border-radius: var(--radius);
  background: var(--floor);
}

.about { display: flex; flex: 1 1 20rem; flex-direction: column; gap: 0.25rem; min-width: 0 }
.chart { flex: 12 1 260px; min-width: 0; padding-inline: 42px 18px }

header { display: flex; align-items: center }
h3 { flex: 1; margin: 0; font: 700 1.1rem var(--font-heading); overflow-wrap: anywhere }
p { flex: 1; margin: 0; overflow-wrap: anywhere }
.row { --gap: 0.35rem }
