polygon, polyline { fill: none; stroke-linejoin: round; pointer-events: none }

.shortfall { fill: #b5efff14; stroke: var(--bad); stroke-width: 7; stroke-dasharray: 20 16 }
.glow { stroke: #b5efff2b; stroke-width: 26 }
.band { stroke: var(--film); stroke-width: 9 }
.strand { stroke: #e4faff; stroke-width: 15; stroke-linecap: round }

.fold { fill: #b5efff12; stroke: #dff8ff38 }
.shine { fill: #ffffff40 }

@media (prefers-reduced-motion: no-preference) {
  .skin { animation: cling 0.6s }
  .shine { animation: gleam 2.2s ease-in-out }
}

@keyframes cling { from { opacity: 0 } }
@keyframes gleam { from, 40% { translate: -1500px } }
