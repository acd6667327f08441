.answer {
  container-type: inline-size;
  display: grid;
  grid-template-columns: minmax(0, 1fr);
  gap: 2rem;
  max-inline-size: 68rem;
  margin-inline: auto;
  padding: 1.25rem clamp(1rem, 2.5vw, 2rem) 3rem;
}

.summary {
  display: grid;
  grid-template-columns: minmax(0, 1fr);
  gap: 0.75rem;
}

.scope {
  margin: 0 0 -0.55rem;
  color: var(--muted-foreground);
  font-size: 0.85rem;
  font-weight: 600;
}

.caveat { margin: 0; padding-block: 0.45rem; overflow-wrap: anywhere; }

.basis, .names {
  margin: -0.25rem 0 0;
  color: var(--muted-foreground);
}

.basis, .names { overflow-wrap: anywhere; }

.empty:last-child { margin-block-start: 15vh; }
