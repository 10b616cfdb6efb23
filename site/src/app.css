main {
  display: grid;
  grid-template: "floor sign" auto "floor desk" minmax(0, 1fr) / minmax(0, 1fr) 25rem;
  height: 100dvh;
  background: #191c20;
}

header {
  grid-area: sign;
  display: flex;
  align-items: center;
  gap: 0.25rem;
  padding: 1rem 1.25rem 0.5rem;
}

h1 {
  margin: 0 auto 0 0;
  color: var(--hazard);
  font-size: 2.1rem;
  line-height: 0.95;
  white-space: nowrap;
}
h1 small { display: block; color: var(--film); font-size: 0.5em; letter-spacing: 0.24em }

.floor {
  grid-area: floor;
  display: grid;
  grid-template: "tape" auto "bay" minmax(0, 1fr) "tools" auto / minmax(0, 1fr);
  overflow: clip;
  background: radial-gradient(circle, #3a4249 40%, var(--concrete));
}

.bay { grid-area: bay; position: relative }

/* On a sideways phone or in a small, wide window, the tools stand beside the pallet, which needs
   the height. clipboard.css and toolbar.css have this same condition, and the three must agree. A
   browser can't share one between style sheets, so layout.tests compares them. */
@media (max-height: 33rem) and (min-width: 35rem),
  (35rem <= width <= 56rem) and (orientation: landscape) {
  main { grid-template-columns: minmax(0, 1fr) clamp(16rem, 40vw, 25rem) }
  header { padding: 0.25rem 0.5rem }
  header button:not(.icon) { padding-inline: 0.4rem; font-size: 0.85rem }
  h1 { font-size: clamp(1.1rem, 3vw, 1.6rem) }
  .floor { grid-template: "tape tape" auto "tools bay" minmax(0, 1fr) / auto minmax(0, 1fr) }
}

/* On an upright one, the clipboard goes under the floor. clipboard.css must agree with this too. */
@media (max-width: 56rem) and (height > 33rem) and (orientation: portrait), (width < 35rem) {
  main {
    grid-template: "sign" auto "floor" auto "desk" 1fr / minmax(0, 1fr);
    height: auto;
    min-height: 100dvh;
  }
  header { padding: 0.5rem 0.75rem }
  h1 { font-size: 1.6rem }
  .bay { height: min(100vw, 75svh, 38rem) }
}

/* In a window that's nearly square, the pallet leaves room for the bars above and below it. */
@media (35rem <= width <= 56rem) and (orientation: portrait) {
  .bay { max-height: calc(100svh - 16rem) }
}
