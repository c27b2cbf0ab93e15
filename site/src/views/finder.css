.finder { display: grid; grid-template-columns: minmax(0, 1fr); gap: 1.1rem }

.ask {
  display: flex;
  flex-flow: row wrap;
  align-items: start;
  gap: 1rem 2rem;
  max-width: none;
  padding: 1.1rem 1.25rem;
  border: 1px solid var(--border);
  border-radius: calc(var(--radius) * 1.5);
  background: var(--card);
}

.query { display: grid; flex: 1 1 26rem; gap: 0.45rem; min-width: 0 }
.query label { font-weight: 600 }

.box {
  display: flex;
  align-items: center;
  gap: 0.4rem;
  padding: 0.25rem 0.3rem 0.25rem 0.8rem;
  border: 1px solid var(--input);
  border-radius: var(--radius);
  background: var(--background);
}

.box:has(:global(input):focus) { outline: 2px solid var(--ring); outline-offset: -1px }

.box :global(input) {
  flex: 1;
  width: 0;
  max-width: none;
  padding-inline: 0.2rem;
  border: 0;
  outline: 0;
  background: none;
  box-shadow: none;
  font-size: 1.1rem;
}

.examples { display: flex; flex-wrap: wrap; align-items: center; gap: 0.35rem; color: var(--muted-foreground) }
.examples button { border-radius: 2rem; font-weight: 400 }

.suggestion { display: flex; align-items: center; gap: 0.75rem }
.suggestion .drape { flex: none; width: 6rem; padding: 0.15rem; border-radius: 6px }
.suggestion small { display: block; max-width: min(28rem, 100vw - 11rem); color: var(--muted-foreground); overflow-wrap: anywhere; white-space: normal }

.wanted { display: flex; flex-wrap: wrap; align-items: center; gap: 0.5rem 1rem }
.wanted .drape { width: min(11rem, 32vw); padding: 0.35rem; border-radius: var(--radius) }
.order { max-width: 27rem; color: var(--muted-foreground); font-size: 0.93rem }

@media (min-width: 62rem) {
  .order { margin-inline-start: auto; text-align: end }
}

.asker { display: grid; flex: 0 1 24rem; gap: 0.45rem; justify-items: start }
.asker > span { font-weight: 600 }
.asker .segmented { display: flex; width: 100% }
.asker .segmented button { flex: 1; min-height: 2.4rem }
.asker [aria-pressed="true"] { background: var(--primary); color: var(--primary-foreground) }
.asker p { color: var(--muted-foreground); font-size: 0.93rem }
