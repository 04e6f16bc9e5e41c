/* The drawing has to fill its element exactly, so that the pointer's position can be scaled. */
#island {
  width: min(100cqw, 100cqh * var(--shape));
  overflow: visible;
  touch-action: pinch-zoom;
  user-select: none;
}

.courting { fill: var(--love); pointer-events: none }
.trail { stroke: var(--love); stroke-width: 7; stroke-linecap: round; stroke-dasharray: 0 14 }
.offer { stroke: #fff; stroke-width: 2.5; scale: 1.3 }
.ruling-out .trail { stroke: var(--ink) }

.curtain { fill: transparent }
