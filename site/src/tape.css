.measure {
  grid-area: tape;
  z-index: 1;
  display: flex;
  align-items: end;
  padding: 0.6rem 1.25rem;
  background: #191c20e6;
  font-family: var(--font-heading);
  font-weight: 700;
}

/* The reading is on the case that the tape comes out of. */
.reading {
  flex: none;
  width: 8rem;
  margin: 0;
  padding: 0.3rem 0;
  border: 3px solid;
  border-radius: 1.1rem 1.1rem 0.2rem 1.1rem;
  background: #0f1114;
  color: var(--good);
  font-variant-numeric: tabular-nums;
  line-height: 1;
  text-align: center;
}
.reading strong { display: block; font-size: 1.9rem }
.reading.neutral { color: var(--film) }
.reading.short { color: var(--bad) }

.tape {
  position: relative;
  flex: 1;
  height: 1.8rem;
  margin-bottom: 0.25rem;
  border-right: 0.3rem solid #aab4bd;
  background:
    linear-gradient(#fff3, #0000 40%, #0002),
    linear-gradient(90deg, #b23a2e var(--zero), var(--hazard) 0);
}
.tape span { position: absolute }

.inch {
  height: 35%;
  padding: 0.55rem 0 0 0.15rem;
  border-left: 1px solid;
  color: var(--ink);
  font-size: 0.9rem;
  line-height: 1.2;
}
.inch:nth-child(5n + 1) { height: 100% }

.goal {
  bottom: 100%;
  padding-bottom: 0.45rem;
  translate: -50%;
  background: linear-gradient(currentColor 0 0) bottom / 2px 0.4rem no-repeat;
  color: #8d969f;
  line-height: 1.1;
  text-transform: uppercase;
  transition: color 0.2s;
}
.goal.reached { color: var(--hazard); text-shadow: 0 0 0.6em }

.needle {
  inset-block: -0.3rem;
  width: 0.5rem;
  translate: -50%;
  border: 2px solid #0f1114;
  border-radius: 0.25rem;
  background: white;
  transition: left 0.1s;
}

@media (max-width: 56rem), (max-height: 33rem) {
  .measure { padding: 0.375rem 0.75rem; font-size: 0.7rem }
  .reading { width: 5.5rem }
  .reading strong { font-size: 1.35rem }
}
