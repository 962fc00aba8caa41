@import "stet/look";

@palette { color: #c8452f; gray: warm; buttons: ink }

:root {
  --font-heading: Rockwell, "Roboto Slab", "Bookman Old Style", Georgia, "Liberation Serif", serif;
  --font-size: 1rem;
  --radius: 0.6rem;
  --night: #1d100c;
  --paper: #fbf1dc;
  --ink: #2a160e;
}

html, body { background: var(--night); }
main.dark { max-width: none; padding: 0; background: var(--night); color: var(--paper); }

.call-circle { --call: #f58a72; }
.call-swing { --call: #f5c14b; }
.call-star { --call: #63cdb0; }
.call-dosido { --call: #a3b2fa; }

.mark { width: var(--mark-size, 1.1em); height: var(--mark-size, 1.1em); flex: none; }

button.go {
  height: auto;
  padding: 0.7rem 1.6rem;
  border-radius: 2rem;
  background: var(--paper);
  color: var(--ink);
  font: 700 1.15rem var(--font-heading);
}

button.go:hover { background: #fff; }
