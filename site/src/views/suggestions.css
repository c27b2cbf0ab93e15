.suggestions { display: grid; gap: 0.5rem; padding: 0.75rem 1rem; border-radius: var(--radius); background: var(--muted) }

.suggested { display: flex; align-items: center; gap: 0.75rem }
.suggested p { margin: 0 }
.suggested button { flex: none }
