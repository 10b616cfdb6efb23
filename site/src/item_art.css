.paint-0 { --paint: #35977c }
.paint-1 { --paint: #d56f30 }
.paint-2 { --paint: #2f7fc1 }
.paint-3 { --paint: #8d62b8 }
.paint-4 { --paint: #7c9632 }
.paint-5 { --paint: #bd4f7c }

/* A hint of its paint tells one crate from the next. */
.art { --wood: color-mix(in srgb, #e9bb76 87%, var(--paint)) }
.art.wobbly { --wood: color-mix(in srgb, var(--paint) 50%, white) }
.art:not(.wobbly) .plank { --wood: #efd6a4 }

.rim { fill: color-mix(in srgb, var(--paint) 78%, white); stroke: #14181c; stroke-width: 4 }
.lid { fill: var(--paint); stroke: color-mix(in srgb, var(--paint) 60%, black); stroke-width: 7 }
.rib { fill: #fff1; stroke: #0002; stroke-width: 5 }
.bung { fill: #d8dde2; stroke: #0006; stroke-width: 5 }
.glint {
  fill: none;
  stroke: #fff9;
  stroke-width: 5;
  stroke-dasharray: 18 82;
  stroke-dashoffset: -54;
  stroke-linecap: round;
}

.timber { fill: var(--wood); stroke: #3b2812; stroke-width: 4; stroke-linejoin: round }
.panel { fill: color-mix(in srgb, var(--wood) 80%, #5a3410); stroke: #3b281277; stroke-width: 4 }
.brace { stroke: var(--wood); stroke-width: 22 }
.grain { fill: none; stroke: #5a341055; stroke-width: 3 }
.label { fill: var(--paper); stroke: #3b281255; stroke-width: 2 }

text {
  fill: #3b2812;
  font-family: var(--font-heading);
  font-weight: 700;
  text-anchor: middle;
  text-transform: uppercase;
}
.light-ink { fill: #fffe }
