figure {
  --gutter: 5.1rem;
  margin: 0.5rem 0 0;
}

figcaption, .keys {
  display: flex;
  flex-wrap: wrap;
  gap: 0.15rem 1rem;
}

figcaption {
  margin-block-end: 0.6rem;
  color: var(--muted-foreground);
  font-size: 0.8rem;
}

figcaption b {
  margin-inline-end: auto;
  color: var(--foreground);
  font-weight: 600;
}

.key::before {
  content: "";
  display: inline-block;
  inline-size: 0.75rem;
  block-size: 0.75rem;
  margin-inline-end: 0.35rem;
  border: 1px solid var(--edge);
  border-radius: 2px;
  background: var(--fill);
  vertical-align: -0.1rem;
}

.met { --fill: var(--met-fill); --edge: var(--success-mark); }
.missed { --fill: var(--missed-fill); --edge: var(--destructive); }
.doubt { --fill: var(--doubt-fill); --edge: var(--doubt-line); }

.plot {
  position: relative;
  block-size: clamp(15rem, 36vh, 24rem);
  margin-inline-start: var(--gutter);
  font-size: 0.75rem;
  cursor: crosshair;
}

svg {
  display: block;
  inline-size: 100%;
  block-size: 100%;
}

path { fill: var(--fill); }

path.doubt {
  stroke: var(--edge);
  stroke-width: 1.25px;
  vector-effect: non-scaling-stroke;
}

.time-tick, .share-tick, .bracket, .readout {
  position: absolute;
  pointer-events: none;
  white-space: nowrap;
}

.time-tick, .share-tick {
  background: color-mix(in srgb, var(--foreground) 8%, transparent);
  color: var(--muted-foreground);
}

.time-tick { inset-block: 0; inline-size: 1px; }
.share-tick { inset-inline: 0; block-size: 1px; }
.time-tick span { position: absolute; top: calc(100% + 0.3rem); translate: -50%; }
.share-tick span { position: absolute; right: calc(100% + 0.5rem); translate: 0 -50%; }

@container (width < 32rem) {
  .crowded .time-tick:nth-child(odd) span { display: none; }
}

/* A margin centers it, since `translate` would keep its label from rising over the pins. */
.bracket {
  block-size: 11px;
  margin-block-start: -5.5px;
  border-inline: 2px solid var(--foreground);
  background: linear-gradient(var(--foreground) 0 0) center / 100% 2px no-repeat;
}

.bracket.open-ended { border-inline-end: 0; }

/* It's clear of any pin at the bracket's level, and in front of one that's elsewhere. */
.bracket span {
  --clear-of-pins: calc(50% + 0.85rem);
  position: absolute;
  inset: auto 100% var(--clear-of-pins) auto;
  z-index: 1;
  padding-inline: 0.25rem;
  border-radius: 0.25rem;
  background: color-mix(in srgb, var(--background) 85%, transparent);
  font-weight: 650;
  line-height: 1rem;
}

.bracket.label-after span { inset-inline: 0 auto; }
.bracket.label-below span { inset-block: var(--clear-of-pins) auto; }

@media (prefers-reduced-motion: no-preference) {
  .bracket { transition: left 0.25s, top 0.25s, width 0.25s; }
}

.readout {
  inset-block: 0;
  border-inline-start: 1px dashed var(--foreground);
}

.readout span {
  position: absolute;
  inset: auto auto 0.5rem 0.4rem;
  padding: 0.2rem 0.5rem;
  border-radius: 0.3rem;
  background: var(--foreground);
  color: var(--background);
}

.readout.on-left span { inset-inline: auto 0.4rem; }

.plot:has(:global(.held)) .readout { display: none; }
