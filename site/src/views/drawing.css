svg { display: block; width: 100%; height: auto; overflow: visible }

/* Each piece is drawn twice: a wide dark edge, and then a narrower bright face over it. */
path { fill: none; fill-rule: evenodd; stroke-linecap: round; stroke-linejoin: round }
.edge { stroke: var(--steel-edge, #062a2b); stroke-width: calc(var(--thickness) + 2.5px) }
.face { stroke: var(--steel, #dde7ea); stroke-width: var(--thickness) }

[data-stock="wire"] { --thickness: 3.5px }
[data-stock="bar"] { --thickness: 5px }
[data-stock="plate"] { --thickness: 1px }
[data-stock="plate"] .face { fill: var(--steel, #dde7ea) }
[data-stock="etching"] .edge { stroke-width: 1px }
[data-stock="etching"] .face { display: none }
