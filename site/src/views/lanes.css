.lanes {
  position: relative;
  display: grid;
  gap: 4px;
  margin: 2rem 0 0 var(--gutter);
  padding-block: 4px;
}

.lane {
  position: relative;
  block-size: 0.95rem;
}

.name {
  position: absolute;
  inset: 0 calc(100% + 0.5rem) 0 auto;
  max-inline-size: calc(var(--gutter) - 0.5rem);
  overflow: hidden;
  font-size: 0.75rem;
  line-height: 0.95rem;
  text-overflow: ellipsis;
  white-space: nowrap;
}

.bucket {
  position: absolute;
  inset-block: 0;
  border-inline: 1px solid var(--background);
  border-radius: 3px;
  background: color-mix(in srgb, var(--server) var(--strength), var(--background));
}

.bucket.blamed {
  background-image: repeating-linear-gradient(135deg, var(--doubt-line) 0 2px, transparent 2px 7px);
}

.bucket.open-ended { clip-path: polygon(0 0, calc(100% - 7px) 0, 100% 50%, calc(100% - 7px) 100%, 0 100%); }

.range {
  position: absolute;
  inset-block: 0;
  border: 1.5px solid var(--doubt-line);
  border-radius: 4px;
  pointer-events: none;
}

.note {
  margin: 0.35rem 0 0 var(--gutter);
  color: var(--muted-foreground);
  font-size: 0.75rem;
}

.counts {
  margin: 0.35rem 0 0 var(--gutter);
  font-size: 0.75rem;
}

.counts summary { color: var(--primary-text); }

.counts dl {
  display: grid;
  grid-template-columns: repeat(auto-fill, minmax(min(13rem, 100%), 1fr));
  gap: 0.75rem;
  margin: 0.5rem 0 0;
}

.counts dt {
  font-weight: 600;
  overflow-wrap: anywhere;
}

.counts dd { margin: 0; }
