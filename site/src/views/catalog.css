.families { display: grid; gap: 1.75rem }
.families h2 { margin-bottom: 0.6rem; font-size: 0.95rem; color: var(--muted-foreground) }

.tiles {
  display: grid;
  grid-template-columns: repeat(auto-fill, minmax(var(--tile-width, 10rem), 1fr));
  gap: 0.75rem;
  margin: 0;
  padding: 0;
  list-style: none;
}

@media (min-width: 50rem) {
  .tiles { --tile-width: 11.5rem }
  .choice .tiles { --tile-width: 17rem }
}

.tile {
  display: flex;
  flex-direction: column;
  align-items: stretch;
  justify-content: start;
  gap: 0;
  width: 100%;
  height: 100%;
  padding: 0 0 0.6rem;
  overflow: hidden;
  border: 1px solid var(--border);
  border-radius: var(--radius);
  background: var(--card);
  text-align: start;
  transition: translate 120ms, box-shadow 120ms;
}

.tile:hover { translate: 0 -2px; box-shadow: 0 6px 18px #0003 }
.tile .drape { padding: 0.8rem 0.6rem; margin-bottom: 0.5rem }
.tile strong, .tile small { padding-inline: 0.7rem; line-height: 1.35 }
.tile small { color: var(--muted-foreground) }

.choice { display: grid; gap: 1rem }
.choice h2 { font-size: 1.5rem }
.choice .drape { padding: 1.5rem 0.6rem }
