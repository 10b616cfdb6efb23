polygon { fill: none; stroke-linejoin: round; pointer-events: none }

.shortfall { fill: #b5efff14; stroke: var(--bad); stroke-width: 7; stroke-dasharray: 20 16 }
.glow { stroke: #b5efff2b; stroke-width: 26 }
.band { stroke: var(--film); stroke-width: 9 }
