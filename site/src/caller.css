/* The stage is 560 units high, so 1cqh is 5.6 of them. */
.speech {
  position: absolute;
  inset: 17cqh auto auto calc(50% - 11cqh);
  width: 59cqh;
  height: 27cqh;
}

.speech p {
  position: relative;
  display: grid;
  place-items: center;
  height: 100%;
  margin: 0;
  padding: 0 3.5cqh;
  border-radius: 6cqh;
  background: var(--call, var(--paper));
  color: var(--ink);
  font-family: var(--font-heading);
  text-align: center;
  text-wrap: balance;
  box-shadow: 0 1cqh 0 rgb(0 0 0 / 0.3);
}

.speech p::before {
  content: "";
  position: absolute;
  inset: 5cqh auto auto -5cqh;
  width: 6cqh;
  height: 6cqh;
  background: inherit;
  clip-path: polygon(0 60%, 100% 0, 100% 100%);
}

.chatter { font-size: 4.3cqh; line-height: 1.25; }
.shout { font-size: 7.2cqh; font-weight: 700; line-height: 1.1; }
.speech .hiccup { font-size: 15cqh; font-style: italic; rotate: -5deg; }

.arm { transform-origin: 28px -98px; rotate: 28deg; transition: rotate 0.12s; }
.arm.raised { rotate: 0deg; }

@media (prefers-reduced-motion: no-preference) {
  .hiccuping { animation: jolt 1.4s ease-out infinite; }
  .hiccuping .hat { animation: lose-hat 1.4s ease-out infinite; }
}

@keyframes jolt {
  8% { translate: 0 -16px; scale: 0.95 1.06; }
  24% { translate: 0 0; scale: 1.04 0.96; }
  34% { scale: 1; }
}

@keyframes lose-hat {
  14% { translate: 0 -30px; rotate: -14deg; }
  36% { translate: 0 0; rotate: 0deg; }
}
