.dock { width: min(68rem, 100vw - 1.5rem); max-width: none }

header { display: grid; grid-template-columns: 1fr auto; align-items: start; gap: 0.5rem }
h2 { color: var(--hazard); font-size: min(2rem, 7vw) }

/* Any tools have a row of their own, unless there's room for them before Close. */
header > :global(:nth-child(3)) { grid-column: 1 / -1 }
@media (min-width: 35rem) {
  header { grid-auto-flow: column }
  header > :global(:nth-child(3)) { grid-area: 1 / 2 }
}

.bays {
  display: grid;
  grid-template-columns: repeat(auto-fill, minmax(min(9rem, 45%), 1fr));
  gap: 0.6rem;
}

.bay {
  display: grid;
  justify-items: center;
  gap: 0.1rem;
  padding: 0.5rem 0.5rem 0.7rem;
  border: 2px dashed #ffffff22;
  border-radius: 0.5rem;
  background: var(--concrete);
}
.bay:hover { background: #323940 }
.bay[aria-current="true"] { border: 2px solid var(--hazard) }
.bay :global(strong) {
  font: 700 1.05rem var(--font-heading);
  overflow-wrap: anywhere;
  text-align: center;
}

svg { width: 100%; height: auto; aspect-ratio: 1; overflow: visible }
svg :global(text) { display: none }
.waiting { opacity: 0.5 }
.film { fill: #b5efff30; stroke: var(--film); stroke-width: 24; stroke-linejoin: round }
