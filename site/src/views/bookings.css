.board { --lane-height: 3.1rem; --timeline-width: 62rem }

.case {
  align-content: center;
  padding-inline: 0.4rem;
  border: 1px solid var(--success-mark);
  background: var(--success-soft);
  font-weight: 600;
  line-height: 1.15;
}

.case[data-standing="under_way"] { border-color: var(--primary); background: var(--primary); color: var(--primary-foreground) }
.case[data-standing="done"] { border-color: var(--input); background: var(--secondary); color: var(--muted-foreground) }

.case:is([data-standing="short"], [data-standing="waiting"], [data-standing="went_short"]) {
  border-color: var(--destructive-fill);
  background: var(--destructive-fill);
  color: var(--destructive-foreground);
}

.buttons { display: flex; gap: 0.4rem }

/* A long word needs a card's whole top line, and a wider bar than the chart would give it. */
@media (max-width: 30rem) {
  .panel :global(td):has(.buttons) { order: 9; flex-basis: 100%; margin: 0.3rem 0 0 }
  .board { --timeline-width: 74rem }
}
