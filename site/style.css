@import "stet/look";

@palette { color: #0b7a75 }

:root {
  --radius: 10px;
  --font-size: 15px;
  --drape: #11605e;
  --gutter: max(1rem, 50vw - 39rem);
}

html, body { background: var(--sidebar) }

/* The green cloth that instruments are laid out on. */
.drape {
  display: block;
  background:
    repeating-linear-gradient(0deg, #fff1 0 1px, #0000 1px 4px),
    repeating-linear-gradient(90deg, #0001 0 1px, #0000 1px 4px),
    var(--drape);
  print-color-adjust: exact;
}

/* These take the focus only so that a screen reader starts reading there. */
h2[tabindex="-1"] { outline: none; scroll-margin: 20rem }

/* The focus mustn't go under a warning that's stuck to the top. */
html:has(.saving .alert) { scroll-padding-top: 35vh }

/* The label on a tray. */
.code {
  padding: 0.05em 0.4em;
  border: 1px solid var(--border);
  border-radius: 4px;
  background: var(--muted);
  font: 600 0.82rem ui-monospace, monospace;
  white-space: nowrap;
}

/* A chart that's too wide for a phone scrolls inside this. */
.scroller { overflow-x: auto }

/* A white sheet that holds one part of a screen. */
.panel {
  display: grid;
  grid-template-columns: minmax(0, 1fr);
  gap: 1.1rem;
  padding: 1.1rem 1.25rem 1.25rem;
  border: 1px solid var(--border);
  border-radius: calc(var(--radius) * 1.5);
  outline: none;
  background: var(--card);
}

.panel > header { display: flex; flex-wrap: wrap; align-items: center; gap: 0.6rem 1rem }
.panel > header > hgroup { flex: 1 1 16rem }

/* At the right, a toast would cover the buttons in a table's rows. */
.toasts { --toasts-inset: auto auto 1rem 1rem }

/* These can hold a word that someone typed, which may be wider than a phone. */
p, h2, li, td, .toast, .source { overflow-wrap: anywhere }
