figure { margin: 0 0 1.75rem; }

figcaption {
  display: flex;
  flex-wrap: wrap;
  gap: 0.15rem 1rem;
  margin-block-end: 0.75rem;
  color: var(--muted-foreground);
  font-size: 0.8rem;
}

.swatch { overflow-wrap: anywhere; }
.whisker-key { margin-inline-start: auto; }

.columns-of-bars {
  display: flex;
  block-size: 14rem;
  border-block-end: 1px solid var(--input);
}

.bar {
  position: relative;
  display: flex;
  flex: 1 1 0;
  flex-direction: column-reverse;
  min-inline-size: 0;
}

.bar:hover { background: var(--secondary); }

.layer {
  flex: none;
  margin-inline: min(2px, 8%);
  background: var(--server);
}

.whisker, .whisker-key::before {
  inline-size: min(0.6rem, 60%);
  border-block: 1.5px solid var(--foreground);
  background: linear-gradient(var(--foreground) 0 0) center / 1.5px 100% no-repeat;
}

.whisker {
  position: absolute;
  left: 50%;
  translate: -50%;
}

.whisker-key::before {
  content: "";
  display: inline-block;
  inline-size: 0.5rem;
  block-size: 0.8rem;
  margin-inline-end: 0.4rem;
  vertical-align: -0.1rem;
}

.edge {
  position: absolute;
  inset: calc(100% + 0.35rem) auto auto 100%;
  color: var(--muted-foreground);
  font-size: 0.75rem;
  white-space: nowrap;
  translate: -50%;
}

@container (width < 32rem) {
  .edge.minor { display: none; }
}
