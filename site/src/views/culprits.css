.swatch { overflow-wrap: anywhere; }
.culprits :global(td.wrap) { min-inline-size: 4rem; }

.blame {
  display: flex;
  align-items: center;
  justify-content: end;
  gap: 0.6rem;
}

.figure {
  flex: 0 0 2.4rem;
  font-variant-numeric: tabular-nums;
  text-align: end;
}

.track {
  flex: 1;
  min-inline-size: 22cqi;
}

.track span {
  display: block;
  min-inline-size: 2px;
  margin-inline-start: auto;
  block-size: 0.7rem;
  border: 1px solid var(--doubt-line);
  border-radius: 3px;
  background: var(--doubt-fill);
}

@container (width < 32rem) {
  .track { display: none; }
}
