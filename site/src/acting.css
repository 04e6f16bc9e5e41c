.acting { pointer-events: none }
.arrow, .vow { fill: #d92d62; stroke: #fff; stroke-width: 2; stroke-linejoin: round }
.crack { fill: none; stroke: #fff; stroke-width: 3.5; stroke-dasharray: 1 }

/* Without motion, the lovers stay where they meet. */
.lovers { filter: drop-shadow(0 0 1px #25324d) drop-shadow(0 14px 4px rgb(0 20 40 / 30%)) }
.lover { translate: calc(var(--side) * 68px) 10px; scale: calc(var(--side) * -1.1) 1.1 }
.vow { translate: 0 -76px; scale: 1.7 }

@media (prefers-reduced-motion: no-preference) {
  .arrow { animation: shoot 0.7s ease-in-out infinite alternate }
  .crack { animation: crack 0.5s 1s backwards }
  .lover { animation: meet 4.4s ease-in-out both }
  .vow { animation: swell 0.5s 1s backwards }
  .lovers { animation: leave 2.2s 2.2s ease-in both }
}

@keyframes shoot {
  to { translate: -14px }
}

@keyframes crack {
  from { stroke-dashoffset: 1 }
}

@keyframes swell {
  from { scale: 0 }
}

/* They hover bill to bill, and then the one on the right turns to lead the way. */
@keyframes meet {
  0% { translate: var(--x) var(--y) }
  25%, 48% { translate: calc(var(--side) * 68px) 10px; scale: calc(var(--side) * -1.1) 1.1 }
  56%, 100% { translate: calc(var(--side) * 50px) calc(10px - var(--side) * 22px); scale: 1.1 }
}

@keyframes leave {
  80% { opacity: 1 }
  100% { translate: 560px -460px; rotate: -18deg; scale: 1.4; opacity: 0 }
}
