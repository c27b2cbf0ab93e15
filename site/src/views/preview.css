h3 { font-size: 1.2rem }

figure { --use: light-dark(#b9d3ee, #35567c); margin: 0 }
.proposed { --use: light-dark(#ffc75e, #8f6208) }

.used, .swatch { background: var(--use) }
.washed { background: repeating-linear-gradient(135deg, var(--use) 0 2px, var(--card) 2px 6px); outline: 1px solid var(--use); outline-offset: -1px }

.caption { align-content: center; padding-inline: 0.35rem; font-weight: 600; text-overflow: ellipsis; white-space: nowrap }
/* The bar is as long as the wait, which may be too short to hold a title, so that goes after it. */
.caption.shortfall { overflow: visible; padding: 0; background: var(--destructive-fill); text-indent: calc(100% + 0.35rem) }

.unusable {
  position: absolute;
  inset: 0.25rem 0;
  align-content: center;
  border-radius: 5px;
  background: var(--secondary);
  color: var(--muted-foreground);
  text-align: center;
}

figcaption { display: flex; flex-wrap: wrap; gap: 0.2rem 1rem; margin-top: 0.6rem; color: var(--muted-foreground); font-size: 0.82rem }
figcaption span { display: inline-flex; align-items: center; gap: 0.35rem }
.swatch { width: 1.2rem; height: 0.75rem; border-radius: 3px }
.swatch.now { width: 2px; background: var(--foreground) }

.times { display: grid; gap: 0.25rem; padding: 0; list-style: none }

section { display: grid; gap: 0.4rem }
h4 { display: flex; flex-wrap: wrap; align-items: baseline; gap: 0 0.6rem; font-size: 1rem }
h4 small { color: var(--muted-foreground); font-weight: 400 }
