.receipt { max-width: 52rem; border: 2px solid var(--primary) }

h2 { display: flex; align-items: center; gap: 0.5rem; font-size: 1.3rem }
