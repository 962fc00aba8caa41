.quilts { display: grid; grid-template-columns: repeat(4, 1fr); gap: 1.25rem; }
svg { display: block; width: 100%; }
figcaption { margin: 0 0 0.3rem; color: var(--muted-ink); font-weight: 700; }
.stripe { fill: var(--call); opacity: 0.16; }
.patch { color: rgb(42 22 14 / 0.55); }
.patch rect { fill: var(--call); }
.patch text { fill: var(--ink); font: 700 17px var(--font-sans); text-anchor: middle; }
.patch.hiccup rect { fill: #fff; stroke: var(--call); stroke-width: 2; }
.patch.slip { color: var(--call); }
.patch.slip rect { fill: var(--ink); }
summary { font-weight: 700; }

@media (max-width: 44rem) {
  .quilts { grid-template-columns: repeat(2, 1fr); gap: 0.75rem; }
}
