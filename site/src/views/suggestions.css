.suggestions { display: grid; gap: 0.5rem; padding: 0.75rem 1rem; border: 1px solid var(--border); border-radius: var(--radius) }

.suggested { display: flex; align-items: center; gap: 0.75rem }
.suggested p { margin: 0 }
.suggested button { flex: none }
