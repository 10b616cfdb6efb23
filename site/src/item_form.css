.item-form { width: min(38rem, 100vw - 1.5rem); max-width: none; padding-bottom: 0 }

form { display: grid; grid-template-columns: minmax(0, 1fr); gap: 0.5rem 1.5rem; max-width: none }
h2 { margin: 0; color: var(--hazard); font-size: min(2rem, 7vw) }

.fields { display: grid; align-content: start; gap: 0.6rem }
.segmented { display: flex; width: auto }
.segmented button { flex: 1 }
.segmented [aria-pressed="true"] { color: var(--hazard) }
.sizes { display: flex; gap: 0.5rem }
.sizes label { flex: 1; min-width: 0 }
.sizes input { width: 100% }

.looks { display: grid; justify-items: center; align-content: center; gap: 0.4rem }
.picture {
  position: relative;
  width: clamp(8rem, 20dvh, 11rem);
  aspect-ratio: 1;
  margin: 2rem 2.25rem 1.25rem;
}
.picture > svg { display: block; width: 100%; height: 100%; overflow: visible }

/* A switch is as large as a finger, and its mark is at the end that touches the corner. */
.switch {
  --x: 0.25rem;
  --y: 0.25rem;
  --mark-x: 0.6rem;
  --mark-y: 0.6rem;
  position: absolute;
  width: 2.5rem;
  height: 2.5rem;
  min-height: 0;
  translate: calc(-1 * var(--x)) calc(-1 * var(--y));
  outline: none;
  background: none;
  touch-action: manipulation;
}
.switch.left { --x: 2.25rem; --mark-x: 1.9rem }
.switch.top { --y: 2.25rem; --mark-y: 1.9rem }
.switch svg {
  position: absolute;
  top: var(--mark-y);
  left: var(--mark-x);
  width: 2rem;
  height: 2rem;
  translate: -50% -50%;
  border-radius: 50%;
  pointer-events: none;
}
.switch:focus-visible svg { outline: 2px solid white }
.switch circle { fill: #14181c; stroke: var(--hazard); stroke-width: 7 }
.switch:hover circle { fill: var(--hazard) }

/* The buttons, and the reason for a refusal, stay in view while the fields scroll. */
footer {
  position: sticky;
  bottom: 0;
  grid-column: 1 / -1;
  display: flex;
  flex-wrap: wrap;
  align-items: center;
  justify-content: end;
  gap: 0.5rem;
  margin: 0;
  padding-block: 0.5rem 1rem;
  background: var(--popover);
}
.refused { flex: 1 1 100%; margin: 0; color: #ff8a7e; font-weight: 700; line-height: 1.2 }
input, .switch { scroll-margin-bottom: 5rem }

@media (min-width: 35rem) {
  form { grid-template-columns: minmax(0, 1fr) auto }
  .refused { flex-basis: 0 }
}

@media (max-height: 33rem) {
  .item-form { padding-top: 0.75rem }
  .fields { gap: 0.3rem }
  h2 { font-size: 1.3rem }
  footer { padding-bottom: 0.5rem }
}
