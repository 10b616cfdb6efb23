.pit { fill: #111417 }
.plate { fill: #30373e; stroke: #191c20; stroke-width: 40 }
.stripes { fill: none; stroke: #c79c27; stroke-width: 40; stroke-dasharray: 1 }
.groove { fill: #0000000f; stroke: #ffffff0d; stroke-width: 5 }
.bolts {
  fill: none;
  stroke: #4a535c;
  stroke-width: 24;
  stroke-dasharray: 0 1;
  stroke-linecap: round;
}

.shade { fill: #15130f; stroke: #0004; stroke-width: 36; stroke-linejoin: round }
.runner { fill: #382d22 }
.board { fill: #5c4b39; stroke: #ffffff12; stroke-width: 3 }
.shade-1 { fill: #554535 }
.grain { fill: none; stroke: #0000001c; stroke-width: 4 }
.nails { stroke: #2b2621; stroke-width: 11; stroke-linecap: round }

.mast { fill: #c79c27; stroke: #14181c; stroke-width: 10; stroke-linejoin: round }
.vents { stroke: #14181c; stroke-width: 14; stroke-linecap: round }
.lamp { fill: var(--good); stroke: #14181c; stroke-width: 10 }
.spool { fill: #22272b; stroke: #59636d; stroke-width: 8 }
.roll { fill: var(--film) }
.core { fill: #14181c; stroke: #b58750; stroke-width: 22 }
