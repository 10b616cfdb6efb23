.markers { pointer-events: none }
.corner, .gap, .tag { stroke-linecap: round; stroke-linejoin: round }

.corner polygon { fill: #aab4bd; stroke: #1c2126; stroke-width: 4; transition: fill 0.15s }
.corner circle { fill: #1c2126 }
.bare polygon { fill: var(--bad); stroke: #fff }

.gap { stroke: var(--bad); stroke-width: 7; stroke-dasharray: 1 14 }
.tag circle { fill: var(--good); stroke: #14181c; stroke-width: 4 }
.tag path { fill: none; stroke: #14181c; stroke-width: 7 }
.loose circle { fill: var(--bad); stroke: #fff }
.loose path { stroke: #fff }

@media (prefers-reduced-motion: no-preference) {
  .markers .bare polygon { animation: whirl 6s linear infinite }
  .markers .loose path { animation: teeter 0.35s ease-in-out infinite alternate }
}

@keyframes whirl { to { rotate: 1turn } }
@keyframes teeter { from { rotate: -18deg } to { rotate: 18deg } }
