.restarts {
  display: grid;
  gap: 0.25rem;
  margin: 0;
  padding: 0;
  font-size: 0.85rem;
  list-style: none;
  overflow-wrap: anywhere;
}

li { margin: 0; }
