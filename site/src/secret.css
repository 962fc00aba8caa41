.secret {
  grid-template-columns: minmax(0, 4fr) minmax(0, 6fr);
  align-items: center;
  column-gap: 2.5rem;
}

svg { width: 100%; max-width: 26rem; margin-inline: auto; }
.arc, .shortcut { fill: none; stroke: #b9a382; stroke-width: 3; }
.arc.chosen { stroke: var(--ink); }
.shortcut { stroke: var(--slip); stroke-dasharray: 7 5; }
.place circle { fill: var(--call); stroke: transparent; stroke-width: 4; transition: stroke 0.2s; }
.place.chosen circle { stroke: var(--ink); }
.place text { fill: var(--ink); font: 700 13px var(--font-sans); text-anchor: middle; }

.rules {
  display: grid;
  grid-template-columns: repeat(auto-fit, minmax(16rem, 1fr));
  gap: 0.15rem 0.4rem;
}

.rules button { padding: 0.35rem 0.4rem; border: 2px solid transparent; border-radius: 1.2rem; text-align: start; }
.rules button:hover { background: rgb(42 22 14 / 0.07); }
.rules button[aria-pressed="true"] { border-color: var(--ink); }
.rule { font-size: 0.8rem; white-space: nowrap; }
.slip-note { padding-inline-start: 0.9rem; border-inline-start: 3px dashed var(--slip); }

@media (max-width: 62rem) {
  .secret { grid-template-columns: minmax(0, 1fr); }
}
