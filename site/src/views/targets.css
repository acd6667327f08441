.targets {
  margin: 0;
  padding: 0;
  list-style: none;
  outline: 0;
}

li {
  display: grid;
  grid-template-columns: auto minmax(0, 1fr) auto;
  align-items: center;
  gap: 0 0.65rem;
  margin: 0;
  padding-block: 0.5rem 0.65rem;
  border-block-start: 1px solid var(--border);
}

.reason { color: var(--muted-foreground); }
.misses { font-weight: 600; }

.reason, .misses {
  grid-column: 2;
  margin: 0;
  font-size: 0.875rem;
  overflow-wrap: anywhere;
}

.new-target {
  display: flex;
  flex-flow: row wrap;
  align-items: center;
  gap: 0.5rem;
  max-inline-size: none;
}

.new-target input { inline-size: 5rem; }
.new-target [role="alert"] { font-size: 0.85rem; }
