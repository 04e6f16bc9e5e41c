.shallows { fill: none; stroke: var(--shallows); stroke-width: 80; opacity: 0.55 }
.far { stroke-width: 170; opacity: 0.25 }
.surf { fill: none; stroke: var(--foam); stroke-width: 28 }
.sand { fill: var(--sand); stroke: var(--wet-sand); stroke-width: 12 }
.pond { fill: var(--shallows); stroke: var(--foam); stroke-width: 7 }
.ripples { fill: none; stroke: var(--foam); stroke-width: 3; stroke-linecap: round }
.plot { fill: var(--plot); stroke: var(--plot); stroke-width: 15; stroke-linejoin: round }
