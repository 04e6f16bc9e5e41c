.token {
  circle { fill: var(--dance) }
  path { fill: #fff }
}

.guess {
  circle { fill: #fff; stroke: var(--dance); stroke-width: 2; r: 12px }
  path { fill: var(--dance) }
}

.unknown {
  circle { fill: #fff; stroke: #8d8168; stroke-width: 1.5; stroke-dasharray: 3.5 3 }
  text { fill: #6f644d; font-size: 17px; font-weight: 700; text-anchor: middle }
}

.inline-token { display: inline-block; flex: none; width: 1.6em; height: 1.6em; vertical-align: middle }
