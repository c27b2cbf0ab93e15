.receipt {
  display: grid;
  gap: 1.25rem;
  max-width: 52rem;
  padding: 1.25rem;
  border: 2px solid var(--primary);
  border-radius: calc(var(--radius) * 1.5);
  background: var(--card);
}

h2 { display: flex; align-items: center; gap: 0.5rem; font-size: 1.3rem }
