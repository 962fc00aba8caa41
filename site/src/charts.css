svg { display: block; width: 100%; font: 14px var(--font-sans); fill: var(--muted-ink); overflow: visible; }
.chance { fill: #c2ab86; }
.axis { stroke: var(--muted-ink); }
.beyond { fill: var(--clear); opacity: 0.14; }
.bar { fill: var(--clear); font-weight: 700; }
.needle { stroke: var(--ink); stroke-width: 2.5; }
.you rect { fill: var(--ink); }
.you text { fill: var(--paper); font-weight: 700; }
.gap { stroke: #c2ab86; stroke-width: 3; }
.ordinary { fill: #35558a; font-weight: 700; }
.slip { fill: var(--slip); font-weight: 700; }
