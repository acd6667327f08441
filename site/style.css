@import "stet/look";

@palette { color: #2b4ba8; gray: cool }

:root {
  --radius: 0.5rem;

  /* Amber always means doubt, and green and red mean a verdict. */
  --doubt-fill: light-dark(#fcdf9c, #6b4e12);
  --doubt-line: light-dark(#b97a06, #f2b944);
  --met-fill: light-dark(#eaf6ee, #14261c);
  --missed-fill: light-dark(#fdf0ee, #2a1a1a);
}

.frame {
  display: grid;
  grid-template: auto minmax(0, 1fr) / minmax(0, 1fr);
}

@media screen {
  .frame.side-by-side { block-size: 100dvh; }
}

.top-bar {
  display: flex;
  flex-wrap: wrap;
  align-items: center;
  gap: 0.5rem 0.75rem;
  padding: 0.6rem 1rem;
  border-block-end: 1px solid var(--border);
}

.top-bar h1 {
  margin: 0;
  font-size: 1.05rem;
}

.top-bar p {
  margin: 0;
  color: var(--muted-foreground);
  font-size: 0.85rem;
}

[role="tablist"] { padding-inline: 1rem; }

.pipeline {
  min-block-size: 100%;
  padding: 1.25rem 1.25rem 1rem 1rem;
  background: var(--sidebar);
}

/* Each server keeps one color throughout. None is amber, green or red. */
.server-0 { --server: light-dark(#3b62d1, #7d9cf5); }
.server-1 { --server: light-dark(#0e93a8, #45c2d6); }
.server-2 { --server: light-dark(#8b52cc, #b98df0); }
.server-3 { --server: light-dark(#d1569c, #ee8cc3); }
.server-4 { --server: light-dark(#5c6b82, #9fadc4); }
.server-5 { --server: light-dark(#8a6650, #c7a38c); }

/* A part of the answer, with its heading. */
.part {
  display: grid;
  grid-template-columns: minmax(0, 1fr);
  gap: 0.65rem;
}

.part h2 { margin: 0; font-size: 1.1rem; }
.part hgroup p { margin: 0.1rem 0 0; font-size: 0.875rem; }

/* A target's number, both in the list and on the chart. */
.pin {
  display: grid;
  place-items: center;
  inline-size: 1.35rem;
  block-size: 1.35rem;
  border-radius: 50%;
  background: var(--muted-foreground);
  color: var(--background);
  font-size: 0.75rem;
  font-weight: 700;
}

.pin.verdict-met { background: var(--success); }
.pin.verdict-missed { background: var(--destructive); }
.pin.verdict-undecided { background: var(--warning); }

.swatch::before {
  content: "";
  display: inline-block;
  inline-size: 0.65rem;
  block-size: 0.65rem;
  margin-inline-end: 0.45rem;
  border-radius: 2px;
  background: var(--server);
}

.exports { margin-inline-start: auto; }

@container (width < 32rem) {
  .part :is(th, td) { padding-inline: 0.3rem; font-size: 0.85rem; }
}

.examples { --gap: 0.5rem; margin-block: 0.75rem; }
.examples button { inline-size: 100%; }
