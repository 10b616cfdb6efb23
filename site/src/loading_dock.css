.own { margin-top: 1.5rem; outline: none }
.own h2 { margin-bottom: 0.6rem; color: var(--hazard); font-size: min(1.5rem, 6vw) }
.own small { margin-left: 0.4em; font: 0.875rem var(--font-sans); text-transform: none }
.own [role="group"] { display: grid; grid-template: 1fr / minmax(0, 1fr) }
.own-actions { display: flex; flex-wrap: wrap; justify-content: space-evenly; margin-top: 0.2rem }
/* With each icon above its label, the three fit under one order. */
.own-actions > button {
  flex-direction: column;
  gap: 0.1rem;
  padding: 0.3rem 0.1rem;
  font-size: 0.75rem;
}
