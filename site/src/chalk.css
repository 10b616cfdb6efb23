.chalk { fill: none; stroke: #fffc; stroke-width: 6; stroke-linecap: round; pointer-events: none }

polygon { stroke-dasharray: 34 12 6 12 }
text { fill: #fffc; stroke: none; font: italic 42px Georgia, serif; text-anchor: middle }
