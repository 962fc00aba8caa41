.witness { grid-row: span 5; grid-template-rows: subgrid; }
.witness:has(.first-try) { grid-row: span 6; }
.caveat { display: block; margin-top: 0.6rem; }
.first-try { grid-row: 6; padding-top: 0.9rem; border-top: 1px solid var(--border); color: var(--muted-ink); }

.stamp {
  padding: 0.15rem 0.7rem;
  border: 2px solid currentColor;
  border-radius: 0.4rem;
  color: var(--muted-ink);
  font-size: 0.8rem;
  font-weight: 700;
  rotate: 2deg;
}

.witness .stamp { margin-inline-start: auto; }
.stamp.clear { border-color: var(--clear); background: var(--clear); color: #fff; }

.tally { --token: 1.4rem; display: inline-flex; flex-wrap: wrap; gap: 0.25rem; }
.witness .tally { --token: 2rem; display: grid; grid-template-columns: repeat(8, auto); gap: 0.4rem 0; place-content: center space-between; }

.tally span {
  display: grid;
  place-items: center;
  width: var(--token);
  height: var(--token);
  border: 2px solid #d5c2a0;
  border-radius: 50%;
  color: #7d6850;
  font: 700 calc(var(--token) * 0.55) / 1 var(--font-sans);
}

.tally .right { border-color: var(--clear); background: var(--clear); color: #fff; }
