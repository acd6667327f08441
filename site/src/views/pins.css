.pins { position: absolute; inset: 0; }

.pin {
  position: absolute;
  box-shadow: 0 0 0 2px var(--background), 0 2px 5px rgb(0 0 0 / 35%);
  translate: -50% -50%;
  cursor: grab;
  touch-action: none;
  user-select: none;
}

.pin.held { cursor: grabbing; }

.flag {
  display: none;
  position: absolute;
  inset: auto auto calc(100% + 0.35rem) 0;
  padding: 0.2rem 0.5rem;
  border-radius: 0.3rem;
  background: var(--foreground);
  color: var(--background);
  font-weight: 500;
  white-space: nowrap;
  pointer-events: none;
}

.on-left .flag { inset-inline: auto 0; }
.pin:hover, .pin.held { z-index: 1; }
.pin:hover .flag, .pin.held .flag { display: block; }
