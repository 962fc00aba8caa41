/* The footer's height doesn't depend on what's in it. Otherwise a rest would push the pads up, and
   put a button under a thumb that's still keeping the beat. */
.hall {
  --footer-height: 11.5rem;
  display: grid;
  grid-template-rows: 3.5rem minmax(9rem, min(100vw, 44rem)) auto var(--footer-height);
  grid-template-columns: minmax(0, 1fr);
  align-content: start;
  height: 100dvh;
}

header {
  display: flex;
  align-items: center;
  gap: 0.5rem;
  padding-inline: clamp(0.75rem, 3vw, 2rem);
}

h1 {
  margin: 0 auto 0 0;
  font-size: clamp(1.05rem, 3vw, 1.6rem);
  line-height: 1.1;
}

.stage {
  position: relative;
  container-type: size;
  margin-bottom: 1rem;
  overflow: hidden;
}

/* The picture is always scaled by its height, so that the caller's speech stays beside him. */
.stage > svg {
  position: absolute;
  left: 50%;
  width: calc(100cqh * 1600 / 560);
  max-width: none;
  height: 100cqh;
  translate: -50%;
  will-change: transform;
}

.scenery { mask-image: linear-gradient(to right, transparent, #000 8% 92%, transparent); }

footer {
  display: flex;
  flex-wrap: wrap;
  place-content: safe center;
  align-items: safe center;
  gap: 0.6rem 1.5rem;
  padding: 0.75rem 1rem 0.5rem;
  overflow: auto;
}

footer button { flex: none; }

footer p {
  max-width: 31rem;
  margin: 0;
  color: var(--muted-paper);
  text-wrap: pretty;
}

footer strong, .prompt, .streak b { color: var(--paper); }
.prompt, .streak { font: 1.3rem var(--font-heading); text-align: center; }
.streak b { font-size: 2rem; font-variant-numeric: tabular-nums; }
.round { margin: 0; color: var(--muted-paper); white-space: nowrap; }

@media (hover: none), (max-width: 34rem) {
  .for-keys { display: none; }
}

@media (max-width: 34rem) {
  footer { font-size: 0.9rem; }
}

@media (min-width: 48rem) {
  .hall { --footer-height: 6.5rem; }
  footer { flex-wrap: nowrap; }
}

/* A phone on its side needs all the height that it can spare for the stage. */
@media (max-height: 30rem) {
  .hall { grid-template-rows: 2.25rem minmax(8rem, 1fr) auto var(--footer-height); }
  h1 { font-size: 1.05rem; }
  .stage { margin-bottom: 0.4rem; }
  footer { padding-block: 0.5rem 0.25rem; font-size: 0.8rem; line-height: 1.2; }
}

@media (max-height: 30rem) and (min-width: 28rem) {
  .hall { --footer-height: 4.75rem; }
  footer { flex-wrap: nowrap; column-gap: 1rem; }
}
