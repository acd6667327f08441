.breakdown { margin-block: 0.75rem; outline: 0; }

.name { overflow-wrap: anywhere; }

small { display: block; font-size: 0.75rem; }
.uploads small { color: var(--muted-foreground); }

.rest { justify-self: start; }
