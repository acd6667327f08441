.timeline {
  --names: 4.5rem;
  display: grid;
  grid-template-columns: minmax(0, 1fr);
  gap: 0.45rem;
  padding: 0.8rem calc(16px + 0.4rem) 0.5rem calc(var(--names) + 0.7rem);
  border: 1px solid var(--border);
  border-radius: var(--radius);
  background: var(--card);
  font-size: 0.75rem;
}

.history { position: relative; }

.name {
  position: absolute;
  inset: auto auto 0 calc(-1 * var(--names));
  max-inline-size: calc(var(--names) - 0.3rem);
  overflow: hidden;
  text-overflow: ellipsis;
  white-space: nowrap;
}

svg {
  display: block;
  inline-size: 100%;
  block-size: 1.6rem;
  border-block-end: 1px solid var(--border);
}

.accepted { fill: var(--server); }
.cut { fill: var(--doubt-line); }
.left-out { fill: var(--accent); }

.restart {
  position: absolute;
  inset-block: -0.3rem 0;
  inline-size: 9px;
  background: var(--foreground);
  clip-path: polygon(0 0, 100% 0, 60% 6px, 60% 100%, 40% 100%, 40% 6px);
  translate: -50%;
}

/* The thumbs' inner edges point at the values, so the slider overhangs by a thumb on each side. */
.slider { inline-size: auto; margin-inline: -16px; }

.ends {
  display: flex;
  justify-content: space-between;
  margin-block-start: -0.4rem;
  color: var(--muted-foreground);
}

.ledger {
  display: grid;
  grid-template-columns: minmax(0, 1fr);
  gap: 0.15rem;
  margin: 0;
  color: var(--muted-foreground);
  font-size: 0.85rem;
}

.ledger div { display: flex; justify-content: space-between; gap: 1rem; }
dt, dd { margin: 0; color: inherit; font: inherit; }
dd { font-variant-numeric: tabular-nums; }
.fate-accepted { color: var(--foreground); font-weight: 650; }
.fate-cut_by_window { color: var(--warning); }
.total { padding-block-start: 0.2rem; border-block-start: 1px solid var(--border); }
