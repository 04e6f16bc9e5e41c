.plumage { fill: #fff }
.belly { fill: #dde3ea }
.wing { fill: #45434f }
.feathers { fill: none; stroke: #77748a; stroke-width: 1.3; stroke-linecap: round }
.bill { fill: #ffc79c; stroke: #b9714a; stroke-width: 1; stroke-linejoin: round }
.brow { fill: #aab0bd }
.eye { fill: #1c1b24 }
.leg { fill: #c9706c; stroke: #c9706c; stroke-width: 3; stroke-linejoin: round; stroke-linecap: round }

/* Each joint holds its --pose, and swings to its --swing while the bird dances. */
.torso, .neck, .head, .open, .front {
  --pose: 0deg;
  --swing: var(--pose);
  rotate: var(--pose);
}

.torso { transform-origin: -3px -16px }
.neck { transform-origin: 9px -31px }
.head { transform-origin: 16px -58px }
.front { transform-origin: 2px -14px }

.pose-sky_call {
  .torso { --pose: -12deg; --swing: -4deg }
  .neck { --pose: 16deg }
  .head { --pose: -68deg; --swing: -35deg }
}

.pose-bow {
  .torso { --pose: 16deg; --swing: 4deg }
  .neck { --pose: 42deg; --swing: 14deg }
  .head { --pose: -4deg; --swing: 10deg }
}

.pose-wing_fan {
  .open { --pose: 14deg; --swing: -8deg }
  .neck { --pose: -16deg }
  .head { --pose: 4deg }
}

.pose-strut {
  .torso { --pose: -8deg; --swing: 2deg }
  .neck { --pose: -10deg; --swing: 10deg }
  .head { --pose: 18deg; --swing: -12deg }
  .front { --pose: -68deg; --swing: 0deg }
}

.flying {
  .leg { display: none }
  .torso { --pose: -8deg; --swing: -8deg }
  .neck { --pose: 58deg; --swing: 58deg }
  .head { --pose: -50deg; --swing: -50deg }
  .open { --pose: 48deg; --swing: 5deg; --beat: 0.35s }
}

@media (prefers-reduced-motion: no-preference) {
  .dancing, .flying {
    .torso, .neck, .head, .open, .front {
      animation: swing var(--beat, 1.1s) ease-in-out infinite alternate;
    }
  }
}

@keyframes swing {
  0%, 25% { rotate: var(--pose) }
  100% { rotate: var(--swing) }
}
