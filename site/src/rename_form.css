.rename-form { width: min(26rem, 100vw - 1.5rem); max-width: none }

form { display: grid; grid-template-columns: minmax(0, 1fr); gap: 0.6rem }
h2 { margin: 0; color: var(--hazard); font-size: 1.5rem }
.refused { margin: 0; color: #ff8a7e; font-weight: 700; line-height: 1.2 }
footer { display: flex; justify-content: end; gap: 0.5rem; margin: 0 }
