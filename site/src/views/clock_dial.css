.dial {
  display: grid;
  flex: 0 1 25rem;
  grid-template-columns: auto auto minmax(0, 1fr) auto;
  align-items: center;
  gap: 0 0.3rem;
  background: none;
  color: #fff;
}

@media (max-width: 56rem) {
  .dial { flex-grow: 1 }
}

strong { grid-row: span 2; margin-right: 0.5rem; font-size: 2rem; font-variant-numeric: tabular-nums }
input { width: 100%; max-width: none }
small { grid-column: 2 / -1; margin-top: -0.3rem; color: #b5dcd8; text-align: center }
