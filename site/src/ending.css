.ending {
  display: grid;
  grid-template-columns: minmax(0, 66rem);
  justify-content: center;
  align-content: start;
  gap: 1.5rem;
  min-height: 100dvh;
  padding: 0 clamp(0.5rem, 3vw, 2rem) 3rem;
  background: radial-gradient(60rem 30rem at 50% 6rem, #6e2a20, transparent) no-repeat;
}

header {
  display: flex;
  align-items: center;
  gap: 1rem 2.5rem;
  padding: 2.5rem 1rem 1rem;
}

header svg { flex: none; width: 13rem; }
header p { margin: 0; }
h1 { margin: 0.4rem 0 0.8rem; font-size: clamp(2.2rem, 6vw, 3.8rem); line-height: 1.05; outline: none; }
.summary { max-width: 42rem; font-size: clamp(1.05rem, 2.4vw, 1.3rem); line-height: 1.45; }

footer { display: grid; justify-items: center; gap: 0.75rem; padding-top: 1rem; text-align: center; }
footer p { margin: 0; color: var(--muted-paper); }

@media (max-width: 40rem) {
  header { flex-direction: column; padding-top: 1.25rem; text-align: center; }
  header svg { width: 8rem; }
}

.pair { display: grid; grid-template-columns: repeat(auto-fit, minmax(min(100%, 24rem), 1fr)); gap: 1.5rem; }

aside {
  display: grid;
  grid-template-columns: repeat(auto-fit, minmax(min(100%, 20rem), 1fr));
  gap: 1rem 3rem;
  padding: 1.5rem 1rem 0;
  border-top: 1px solid #4a2c1f;
  color: var(--muted-paper);
  font-size: 0.9rem;
}

aside p { margin: 0; }
aside strong { color: var(--paper); }
