.pads {
  display: grid;
  grid-template-columns: repeat(4, 1fr);
  gap: clamp(6px, 1.4vw, 16px);
  width: min(100% - 16px, 44rem);
  margin-inline: auto;
}

.pad {
  position: relative;
  display: grid;
  place-content: center;
  justify-items: center;
  gap: 0.2rem;
  height: clamp(4rem, 15dvh, 8rem);
  padding: 0;
  border: 2px solid color-mix(in srgb, var(--call) 55%, var(--night));
  border-radius: 1rem;
  background: color-mix(in srgb, var(--call) 12%, var(--night));
  color: var(--call);
  font: 700 clamp(0.9rem, 2.4vw, 1.2rem) var(--font-heading);
  --mark-size: clamp(1.5rem, 5.5dvh, 2.8rem);
  touch-action: none;
  user-select: none;

  /* A call is timed from when it appears, so it mustn't fade in. */
  transition: none;
}

.pad.lit {
  border-color: var(--paper);
  background: var(--call);
  color: var(--ink);
  box-shadow: 0 0 2.5rem color-mix(in srgb, var(--call) 70%, transparent);
}

.pad:active { translate: 0 2px; }
.pad.missed { border-style: dashed; opacity: 0.5; }
.guessing .pad { border-color: var(--paper); border-style: dashed; }
.query { height: var(--mark-size); font-size: var(--mark-size); line-height: 1; }

kbd {
  position: absolute;
  inset: 0.5rem auto auto 0.5rem;
  display: grid;
  place-items: center;
  width: 1.9rem;
  height: 1.9rem;
  padding: 0;
  border: 0;
  border-radius: 0.4rem;
  background: var(--paper);
  color: var(--ink);
  font: 700 1.05rem var(--font-sans);
  box-shadow: 0 2px 0 rgb(0 0 0 / 0.45);
}

@media (hover: none), (max-width: 34rem) {
  kbd { display: none; }
}

/* High contrast replaces the pads' colors, so the lit one swaps the two that are left. */
@media (forced-colors: active) {
  .pad.lit {
    forced-color-adjust: none;
    border-color: CanvasText;
    background: CanvasText;
    color: Canvas;
    box-shadow: none;
  }

  .pad.missed { border: 4px dashed GrayText; color: GrayText; }
  kbd { forced-color-adjust: auto; }
}
