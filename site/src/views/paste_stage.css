.editor {
  --code-min-height: 9rem;
  --code-max-height: 17.5rem;
  font-size: 0.85rem;
}

.problems {
  display: grid;
  gap: 0.25rem;
  margin: 0;
  padding: 0.6rem 0.8rem;
  border-radius: var(--radius);
  background: var(--destructive-soft);
  font-size: 0.85rem;
  list-style: none;
  overflow-wrap: anywhere;
}

.problems b { color: var(--destructive); }

details { font-size: 0.85rem; }
details p, details pre { margin-block: 0.5rem; }
summary { color: var(--primary-text); }
