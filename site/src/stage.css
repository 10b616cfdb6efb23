/* The turntable is wider than the stage, and runs on under the controls. */
#stage {
  position: absolute;
  inset: 0;
  width: 100%;
  height: 100%;
  overflow: visible;
  scroll-margin-bottom: 7rem; /* On a phone, the result's bar takes this much. */
  touch-action: none;
  user-select: none;
  -webkit-user-select: none;
}

/* The camera draws back to show the whole machine at work. */
.camera.far { scale: 0.66 }
.camera.sealed { pointer-events: none }

.shadows {
  opacity: 0.35;
  stroke: black;
  stroke-width: 14;
  stroke-linejoin: round;
  translate: 9px 14px;
}
.shadows, .selection, .dial { pointer-events: none }

.piece, .knob { cursor: grab }
.piece:active, .knob:active { cursor: grabbing }

/* The selection stands in for the focus ring. */
.picked { outline: none }
.selection { fill: #ffffff14; stroke: var(--hazard); stroke-width: 7; stroke-linejoin: round }
.dial {
  fill: none;
  stroke: #f5c02eaa;
  stroke-width: 10;
  stroke-dasharray: 0 1;
  stroke-linecap: round;
}

/* The clear stroke makes the knob large enough for a finger. */
.knob circle { fill: var(--hazard); stroke: transparent; stroke-width: 24 }
@media (pointer: coarse) { .knob circle { stroke-width: 90 } }
.knob path {
  fill: none;
  stroke: var(--ink);
  stroke-width: 7;
  stroke-linecap: round;
  stroke-linejoin: round;
}

/* A press goes through it, to the item or the knob that's underneath. */
:global(#refusal) {
  padding: 0.2rem 0.6rem;
  border: 2px solid var(--bad);
  background: #0f1114;
  color: white;
  white-space: nowrap;
  pointer-events: none;
}

@media (prefers-reduced-motion: no-preference) {
  .camera { transition: scale 0.25s ease-in-out }
  .camera.far { transition-duration: 0.6s }
  .wobbling { animation: wobble 0.35s ease-in-out infinite alternate }
  .wobbling :global(text) { animation: hold-level 0.35s ease-in-out infinite alternate }
}

@keyframes wobble {
  from { rotate: -1.5deg; translate: -3px 1px }
  to { rotate: 1.5deg; translate: 3px -1px }
}

/* This cancels the wobble's rocking, which would tip a sideways name past a right angle. */
@keyframes hold-level { from { rotate: 1.5deg } to { rotate: -1.5deg } }
