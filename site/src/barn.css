.bulb ellipse { fill: #5a3524; transition: fill 0.3s; }
.bulb .glow { opacity: 0; transition: opacity 0.3s; }
.bulb.lit ellipse { fill: #ffe9a8; }
.bulb.lit .glow { opacity: 1; }

@media (prefers-reduced-motion: no-preference) {
  .hen { animation: peck 5s infinite; }
}

@keyframes peck {
  0%, 84%, 92%, 100% { rotate: 0deg; }
  88%, 96% { rotate: -22deg; }
}
