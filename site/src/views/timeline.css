.timeline { --label-width: 4.2rem; position: relative; min-width: var(--timeline-width, 36rem); font-size: 0.82rem }

.hours { position: relative; height: 1.4rem; margin-left: var(--label-width); color: var(--muted-foreground) }
.hours span { position: absolute; translate: -50% }

.lane { display: grid; grid-template-columns: var(--label-width) 1fr }
/* The label stays in sight while the chart scrolls sideways. */
.label {
  position: sticky;
  left: 0;
  z-index: 1;
  align-content: center;
  background: var(--card);
  color: var(--muted-foreground);
  font-weight: 600;
}

.marked .label { color: var(--foreground); font-weight: 800 }

/* There's a line for each of the 14 hours. */
.track {
  position: relative;
  height: var(--lane-height, 2.3rem);
  border-top: 1px solid var(--border);
  background: linear-gradient(90deg, var(--border) 1px, #0000 0) 0 0 / calc(100% / 14);
}

.bar { position: absolute; inset-block: 0.25rem; overflow: hidden; border-radius: 5px }

.over { position: absolute; inset: 1.3rem 0 0 var(--label-width); pointer-events: none }
.past { height: 100%; border-right: 2px solid var(--foreground); background: #8882 }
