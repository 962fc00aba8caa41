/* The stage is 560 units high, so 1cqh is 5.6 of them. */
.speech {
  position: absolute;
  inset: 17cqh auto auto calc(50% - 11cqh);
  display: grid;
  width: 59cqh;
  min-height: 27cqh;
}

/* On a stage this low his words stop shrinking, so the bubble takes the room that's beside it. */
@container (max-height: 280px) {
  .speech { width: min(14rem, 50% + 11cqh - 0.5rem); min-height: max(27cqh, 3.25rem); }
}

.speech p {
  position: relative;
  display: grid;
  place-items: center;
  margin: 0;
  padding: 0 3.5cqh;
  border-radius: 6cqh;
  background: var(--call, var(--paper));
  color: var(--ink);
  font-family: var(--font-heading);
  text-align: center;
  text-wrap: balance;
  box-shadow: 0 1cqh 0 rgb(0 0 0 / 0.3);
}

.speech p::before {
  content: "";
  position: absolute;
  inset: 5cqh auto auto -5cqh;
  width: 6cqh;
  height: 6cqh;
  background: inherit;
  clip-path: polygon(0 60%, 100% 0, 100% 100%);
}

.chatter { font-size: max(4.3cqh, 12px); line-height: 1.25; }
.shout { font-size: max(7.2cqh, 16px); font-weight: 700; line-height: 1.1; }
.speech .hiccup { font-size: max(15cqh, 28px); font-style: italic; rotate: -5deg; }

.arm { transform-origin: 28px -98px; rotate: 28deg; transition: rotate 0.12s; }
.arm.raised { rotate: 0deg; }

@media (prefers-reduced-motion: no-preference) {
  .hiccuping { animation: jolt 1.4s ease-out infinite; }
  .hiccuping .hat { animation: lose-hat 1.4s ease-out infinite; }
}

@keyframes jolt {
  8% { translate: 0 -16px; scale: 0.95 1.06; }
  24% { translate: 0 0; scale: 1.04 0.96; }
  34% { scale: 1; }
}

@keyframes lose-hat {
  14% { translate: 0 -30px; rotate: -14deg; }
  36% { translate: 0 0; rotate: 0deg; }
}
