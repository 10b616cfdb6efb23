.tools {
  grid-area: tools;
  z-index: 1;
  display: flex;
  justify-content: center;
  gap: 0.25rem;
  padding: 0.35rem;
  background: #191c20e6;
}

button { touch-action: manipulation; white-space: nowrap }

@media (max-width: 72rem), (max-height: 33rem) {
  .tools { gap: 0 }
  button {
    flex: auto;
    flex-direction: column;
    gap: 0.15rem;
    height: auto;
    padding: 0.35rem 0;
    font-size: 0.7rem;
  }
  button :global(svg) { width: 1.25rem; height: 1.25rem }
}

/* This is app.css's condition for a sideways phone, and must agree with it. */
@media (max-height: 33rem) and (min-width: 35rem),
  (35rem <= width <= 56rem) and (orientation: landscape) {
  .tools { flex-direction: column; padding: 0 0.25rem; overflow-y: auto }
  button { gap: 0; min-height: auto; padding: 0; line-height: 1 }
  button :global(svg) { height: min(1.25rem, 5.5dvh) }
}
