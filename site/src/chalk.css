.chalk { fill: none; stroke: #fffc; stroke-width: 6; stroke-linecap: round; pointer-events: none }

polygon { stroke-dasharray: 34 12 6 12 }

.chalk-name {
  font: italic 42px Georgia, serif;
  stroke-linejoin: round;
  text-anchor: middle;
  pointer-events: none;
}
