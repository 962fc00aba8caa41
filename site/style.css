@import "stet/look";

@palette { color: #c8452f; gray: warm; buttons: ink }

:root {
  --font-heading: Rockwell, "Roboto Slab", "Bookman Old Style", Georgia, "Liberation Serif", serif;
  --font-size: 1rem;
  --radius: 0.6rem;
  --night: #1d100c;
  --paper: #fbf1dc;
  --muted-paper: #d9c4a5;
  --ink: #2a160e;
  --muted-ink: #6b5540;
  --slip: #c0361c;
  --clear: #17705a;
}

html, body { background: var(--night); }
main.dark { max-width: none; padding: 0; background: var(--night); color: var(--paper); }

.call-circle { --call: #f58a72; }
.call-swing { --call: #f5c14b; }
.call-star { --call: #63cdb0; }
.call-dosido { --call: #a3b2fa; }

.mark { width: var(--mark-size, 1.1em); height: var(--mark-size, 1.1em); flex: none; }

button.go {
  height: auto;
  padding: 0.7rem 1.6rem;
  border-radius: 2rem;
  background: var(--paper);
  color: var(--ink);
  font: 700 1.15rem var(--font-heading);
}

button.go:hover { background: #fff; }

/* A question asked during a pause sits over the stage, so that its buttons aren't where the pads are. */
dialog { margin-block-start: 0.5rem; }

@media (max-height: 34rem) {
  dialog { width: 40rem; padding-block: 0.75rem; font-size: 0.9rem; }
}

.call-chip {
  display: inline-flex;
  align-items: baseline;
  gap: 0.3em;
  padding: 0.15em 0.55em;
  border-radius: 1em;
  background: var(--call);
  color: var(--ink);
  font-weight: 700;
  line-height: 1.2;
  white-space: nowrap;
}

.call-chip .mark { align-self: center; --mark-size: 0.95em; }

/* A sheet of paper, pinned up in the dark barn. */
.sheet {
  display: grid;
  grid-template-columns: minmax(0, 1fr);
  gap: 1.1rem;
  padding: clamp(1.1rem, 3.5vw, 2.5rem);
  border-radius: 1.25rem;
  background: var(--paper);
  color: var(--ink);

  /* The tables take their colors from these. */
  --background: var(--paper);
  --card: var(--paper);
  --border: #e4d3b2;
  --muted: #f3e5c8;
  --muted-foreground: var(--muted-ink);
}

.sheet :is(div:has(> table), table, tr, th, td) { background: var(--paper); }
.sheet :is(h1, h2, h3, p, figure) { margin: 0; }

/* The drawings are in ink, which would be lost on high contrast's black. */
@media (forced-colors: active) {
  .sheet svg[role] { forced-color-adjust: none; background: var(--paper); color: var(--ink); }
}

.sheet h2 { font: 700 clamp(1.6rem, 3.5vw, 2.1rem) / 1.15 var(--font-heading); }

.eyebrow {
  color: light-dark(#a3341f, #f5c14b);
  font-size: 0.85rem;
  font-weight: 700;
  letter-spacing: 0.1em;
  text-transform: uppercase;
}
