.breakdown { margin-block: 0.75rem; outline: 0; }

.name { overflow-wrap: anywhere; }

small, .link { display: block; font-size: 0.75rem; }
.link { white-space: nowrap; }
.uploads small { color: var(--muted-foreground); }

/* Its size doesn't follow the targets, or dragging a pin would move the chart that's below. */
.verdicts {
  display: grid;
  grid-template-columns: 8.25rem 4.5rem;
  align-items: center;
  justify-items: start;
  gap: 0.15rem 0.4rem;
  padding-block: 0.25rem;
}

.goal {
  max-inline-size: 100%;
  overflow: hidden;
  font-size: 0.8rem;
  text-overflow: ellipsis;
  white-space: nowrap;
}

.rest { justify-self: start; }

.breakdown :global(:is(th, td)) { min-inline-size: 0; padding-inline: 0.5rem; }
.breakdown :global(td:first-child) { min-inline-size: 6rem; }

/* The table's own cards begin at 48rem, which would give them to a laptop. */
@container (width < 41rem) {
  .breakdown :global(thead) { display: none; }
  .breakdown :global(:is(table, tbody, tr)) { display: block; }
  .breakdown :global(tr) { padding-block: 0.6rem; border-block-start: 1px solid var(--border); }

  .breakdown :global(td) {
    display: block;
    block-size: auto;
    max-inline-size: none;
    padding-block: 0.1rem;
    border: 0;
    box-shadow: none;
    text-align: start;
    white-space: normal;
  }

  .breakdown :global(td:is(:nth-child(2), :nth-child(3), :nth-child(4))) {
    display: grid;
    grid-template-columns: 8.25rem minmax(0, 1fr);
    align-items: baseline;
    gap: 0.4rem;
  }

  .breakdown :global(td:is(:nth-child(2), :nth-child(3), :nth-child(4)))::before {
    content: attr(data-label);
    font-size: 0.8rem;
  }

  .breakdown :global(tr > td:nth-child(n):not(:has(*))) { display: none; }
  .uploads small { display: inline; }
  .verdicts { padding-block: 0; }
}
