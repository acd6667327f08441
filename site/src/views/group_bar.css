.group-bar {
  display: flex;
  flex-wrap: wrap-reverse;
  align-items: center;
  gap: 0.5rem 1rem;
  outline: 0;
  font-size: 0.85rem;
  scroll-margin: 1rem;
}

.shown {
  display: flex;
  flex-wrap: wrap;
  align-items: center;
  gap: 0.25rem 0.75rem;
  margin: 0;
  font-size: 1rem;
  overflow-wrap: anywhere;
}

label {
  display: flex;
  align-items: center;
  gap: 0.5rem;
  max-inline-size: 100%;
  margin: 0 0 0 auto;
  font-size: inherit;
  white-space: nowrap;
}

select {
  inline-size: 10rem;
  min-block-size: 2rem;
  padding-block: 0;
  text-overflow: ellipsis;
}
