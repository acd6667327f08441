.metrics {
  gap: 0.3rem;
  margin: 0;
  font-size: 0.85rem;
  overflow-wrap: anywhere;
}

.sources {
  container-type: inline-size;
  display: grid;
  grid-template-columns: minmax(0, 1fr);
  gap: 0.5rem;
  margin: 0;
  padding: 0;
  list-style: none;
}

.folds { outline: 0; }
.folds summary { gap: 0.5rem; font-size: 0.875rem; }
.folds summary b { overflow-wrap: anywhere; }
.folds summary small { white-space: nowrap; }

li {
  display: grid;
  grid-template-columns: repeat(3, minmax(0, 1fr));
  gap: 0.35rem 0.6rem;
  margin: 0;
  padding: 0.5rem 0.7rem 0.6rem;
  border: 1px solid var(--border);
  border-radius: var(--radius);
  background: var(--card);
}

.off .finding { opacity: 0.5; }

.title {
  grid-column: 1 / -1;
  display: flex;
  align-items: center;
  gap: 0.5rem;
  overflow-wrap: anywhere;
}

.title input { --primary: var(--server); --ring: var(--server); accent-color: var(--server); }
.title small { margin-inline-start: auto; white-space: nowrap; }

.finding {
  display: grid;
  align-content: start;
  gap: 0.2rem;
  font-size: 0.8rem;
}

select, .stated {
  inline-size: 100%;
  min-block-size: 0;
  block-size: 1.7rem;
  padding-block: 0;
  padding-inline-start: 0.4rem;
  font-size: inherit;
}

.stated {
  display: flex;
  align-items: center;
  border-radius: var(--radius);
  background: var(--secondary);
}

.finding small {
  color: var(--muted-foreground);
  font-size: 0.72rem;
  line-height: 1.3;
}

.finding .link { font-size: inherit; }
.guess b { color: var(--warning); }
.guess select { border-color: var(--doubt-line); background-color: var(--warning-soft); }

@container (width < 24rem) {
  li { grid-template-columns: minmax(0, 1fr); }
  .finding { grid-template-columns: 9.5rem 1fr; align-items: center; gap: 0.6rem; }
}
