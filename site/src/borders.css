.rim, .lining { stroke-linejoin: round }
.rim { stroke: var(--love); stroke-width: 16 }
.lining { fill: var(--blush); stroke: var(--blush); stroke-width: 10 }
.supposed .rim { stroke-dasharray: 12 8 }

.border { cursor: pointer }
.reach { fill: transparent }
.span { fill: none; pointer-events: none }
.heart { fill: var(--love); stroke: #fff; stroke-width: 2.5; stroke-linejoin: round }
.cross { stroke: var(--ink); stroke-width: 4; stroke-linecap: round }
.moot { opacity: 0.3 }

.pebble { fill: #fff; stroke: #a8925f; stroke-width: 2; transition: scale 0.15s }
.spare { opacity: 0 }

@media (hover: hover) {
  .border:hover .pebble { opacity: 1; scale: 1.5; stroke: var(--love) }
}

.alarm {
  path { fill: var(--alarm); stroke: #fff; stroke-width: 2.5; stroke-linejoin: round }
  text { fill: #fff; font-size: 23px; font-weight: 800; text-anchor: middle }
}

.eye {
  fill: #25324d;

  .pointer { stroke: #fff; stroke-width: 2; stroke-linejoin: round }
  .white { fill: #fff }
}

.met .eye { fill: #8791a3 }
.broken .eye { fill: var(--alarm) }
.slash { stroke: var(--alarm); stroke-width: 3 }

@media (prefers-reduced-motion: no-preference) {
  .heart, .cross { animation: pop 0.3s ease-out }
  .elopement { animation: throb 0.6s ease-in-out infinite alternate }
}

@keyframes pop {
  0% { scale: 0 }
  70% { scale: 1.35 }
}

@keyframes throb {
  to { scale: 1.18 }
}
