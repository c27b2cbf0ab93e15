.sources { display: grid; grid-template-columns: minmax(0, 1fr); gap: 0.6rem 1.25rem }

/* The preview follows its row on a phone, and stands beside the whole list where there's room. */
@media (min-width: 62rem) {
  .sources:has(.beside) { grid-template-columns: minmax(0, 5fr) minmax(0, 8fr) }
  .sources > * { grid-column: 1 }
  .sources > .beside { position: sticky; top: 1rem; grid-area: 1 / 2 / -1; align-self: start }
}

/* On a phone the preview waits for a tap, or it would push the rest of the list out of sight. */
@media not (min-width: 62rem) {
  .unasked { display: none }
}

.source {
  --tone: var(--success-mark);
  display: grid;
  grid-template-columns: auto minmax(0, 1fr);
  gap: 0.2rem 0.75rem;
  width: 100%;
  padding: 0.75rem 0.9rem;
  border: 1px solid var(--border);
  border-radius: var(--radius);
  background: var(--card);
  text-align: start;
}

.source:hover { border-color: var(--tone) }
.source[aria-current="true"] { border-color: var(--tone); box-shadow: 0 0 0 1.5px var(--tone) }
.source[data-verdict="no_added_risk"] { --tone: var(--warning-mark) }
.source[data-verdict="risky"] { --tone: var(--destructive) }
.source[data-verdict="risky"] .effect { color: var(--destructive) }

.rank {
  display: grid;
  grid-row: span 3;
  align-self: start;
  place-items: center;
  width: 1.75rem;
  height: 1.75rem;
  border: 2px solid var(--tone);
  border-radius: 50%;
  font-weight: 700;
}

.name { display: flex; flex-wrap: wrap; align-items: center; gap: 0.2rem 0.5rem }
.name .badge { margin-inline-start: auto }
.facts { display: flex; flex-wrap: wrap; gap: 0 1.1rem }
.facts > span { display: inline-flex; align-items: center; gap: 0.3rem }
.effect { color: var(--muted-foreground); font-size: 0.93rem; line-height: 1.35 }

.left-out { padding: 0.5rem 0.9rem; color: var(--muted-foreground) }
.left-out h3 { font-size: 0.93rem; color: inherit }
.left-out ul { display: grid; gap: 0.25rem; margin: 0.4rem 0 0; padding: 0; list-style: none; font-size: 0.93rem }
