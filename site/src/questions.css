.questions {
  display: grid;
  place-items: center;
  min-height: 100dvh;
  padding: 1rem;
  background: radial-gradient(circle, #5c241b, var(--night) 75%);
}

.sheet { width: min(100%, 42rem); }
h1 { font-size: clamp(1.4rem, 4vw, 2rem); line-height: 1.55; outline: none; }
.impressions, .choices { display: grid; gap: 0.6rem; }
.choices { grid-template-columns: repeat(3, 1fr); }

.impressions button, .choices button {
  height: auto;
  padding: 1rem 0.5rem;
  border: 2px solid rgb(42 22 14 / 0.2);
  background: var(--call, #fffaf0);
  color: var(--ink);
  font: 700 clamp(1rem, 3vw, 1.2rem) var(--font-heading);
  white-space: normal;
}

.row button.end { background: rgb(42 22 14 / 0.1); }
.choices button { flex-direction: column; --mark-size: 2rem; }
.impressions button:hover, .choices button:hover { border-color: var(--ink); }
