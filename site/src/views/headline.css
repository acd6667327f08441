.headline {
  margin: 0;
  font-size: clamp(1.35rem, 3.6cqi, 1.9rem);
  font-weight: 600;
  line-height: 1.3;
  letter-spacing: -0.015em;
}

mark {
  padding: 0 0.2em;
  border-radius: 0.2em;
  background: var(--doubt-fill);
  color: inherit;
  box-decoration-break: clone;
}

.percentiles {
  display: flex;
  flex-wrap: wrap;
  gap: 0.5rem;
}

.tile {
  display: grid;
  flex: 1 1 8.2rem;
  align-content: space-between;
  justify-content: stretch;
  gap: 0.1rem;
  margin: 0;
  padding: 0.5rem 0.65rem;
  border: 1px solid var(--border);
  border-radius: var(--radius);
  font-size: 0.85rem;
  text-align: start;
  cursor: pointer;
}

.tile:hover { background: var(--muted); }

.tile[aria-pressed="true"], .tile.chosen {
  border-color: var(--primary);
  background: var(--selected);
  box-shadow: 0 0 0 1px var(--primary);
}

.name {
  display: flex;
  align-items: center;
  gap: 0.15rem;
  color: var(--muted-foreground);
  font-weight: 500;
}

.tile b { font-weight: 620; font-variant-numeric: tabular-nums; }

.own input {
  inline-size: 4.2rem;
  min-block-size: 0;
  block-size: 1.35rem;
  padding: 0 0.3rem;
  border-radius: 0.25rem;
  font-size: inherit;
}
