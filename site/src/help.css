.help { width: min(38rem, 100vw - 1.5rem); max-width: none }

header { display: flex; align-items: start; justify-content: space-between }
h2 { color: var(--hazard); font-size: 2rem }
.part { font-size: 1.4rem }
.part + p { color: inherit }

.rules { display: grid; gap: 0.25rem }
.rules p { display: flex; align-items: center; gap: 0.6rem; margin: 0; font-size: 0.9rem }
.rules svg { flex: none; width: 1.9rem; height: 1.9rem }

.film { fill: none; stroke: #3aaed4; stroke-width: 10 }
.short { fill: none; stroke: var(--bad); stroke-width: 9; stroke-dasharray: 0 7 11 0 }

.keys { display: block; columns: 14rem; column-gap: 2.5rem }
