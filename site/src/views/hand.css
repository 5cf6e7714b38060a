.hand {
  display: flex;
  justify-content: safe center;
  gap: 0.5rem;
  min-height: 11.75rem;
  margin: 0;
  padding: 1rem 1rem 0.75rem;
  overflow-x: auto;
  list-style: none;
}
