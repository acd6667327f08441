.stage {
  position: relative;
  padding-block-end: 1.75rem;
  scroll-margin: 1rem;
  outline: 0;
}

/* The pipe that joins each stage's number to the next. */
.stage:not(:last-child)::before {
  content: "";
  position: absolute;
  inset: 1.9rem auto 0.25rem calc(0.8rem - 1px);
  width: 2px;
  background: var(--border);
}

header {
  display: flex;
  flex-wrap: wrap;
  align-items: center;
  gap: 0 0.65rem;
}

.stage-number {
  display: grid;
  place-items: center;
  inline-size: 1.6rem;
  block-size: 1.6rem;
  border-radius: 50%;
  background: var(--primary);
  color: var(--primary-foreground);
  font-size: 0.8rem;
  font-weight: 650;
}

h2 {
  margin: 0;
  font-size: 1rem;
}

.outcome {
  margin: 0 0 0 auto;
  color: var(--muted-foreground);
  font-size: 0.85rem;
}

.stage-body {
  display: grid;
  grid-template-columns: minmax(0, 1fr);
  gap: 0.65rem;
  margin: 0.65rem 0 0 2.25rem;
}

@media (width < 40rem) {
  .stage-body { margin-inline-start: 0; }
  .stage:not(:last-child)::before { display: none; }
}
