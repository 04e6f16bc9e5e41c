#victory { background: linear-gradient(var(--blush), var(--paper)) }
h2 { margin: 0; font: 700 1.6rem var(--font-heading) }

.flypast {
  position: fixed;
  top: 25vh;
  right: 100vw;
  width: 70vmin;
  filter: drop-shadow(0 18px 6px rgb(0 20 40 / 35%));
  pointer-events: none;
}

@media (prefers-reduced-motion: no-preference) {
  .flypast { animation: cross 6s linear }
}

@keyframes cross {
  to { translate: calc(100vw + 100%) -30vh }
}

@media (width < 52rem) {
  #victory { order: -1 }
}
