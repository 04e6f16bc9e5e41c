.bird { cursor: grab }
.reach { fill: transparent }
.halo { fill: color-mix(in oklab, var(--dance) 58%, light-dark(#fff, #c3c9de)) }
.spotlight {
  fill: light-dark(#fff6c2, rgb(255 210 77 / 25%));
  stroke: var(--gold);
  stroke-width: 6;
  filter: drop-shadow(0 0 8px var(--gold));
  pointer-events: none;
}

.slate { fill: light-dark(#fffdf7, #e9e6df) }
.name { fill: var(--ink); font-size: 15px; font-weight: 600; text-anchor: middle; pointer-events: none }
.away { opacity: 0 }
.left { scale: -1 1 }
.fillable { cursor: pointer }
.partners-dance { fill: var(--love); stroke: #fff; stroke-width: 3 }

.bird:is([aria-pressed="true"], :focus-visible) .halo { stroke: light-dark(#25324d, #fff); stroke-width: 3 }
.bird:focus { outline: none }
.bird:focus-visible .halo { stroke-width: 6 }
