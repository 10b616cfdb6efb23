.tools {
  grid-area: tools;
  z-index: 1;
  display: flex;
  justify-content: center;
  gap: 0.25rem;
  padding: 0.35rem;
  background: #191c20e6;
}

button { touch-action: manipulation; white-space: nowrap }

@media (max-width: 72rem) {
  .tools { gap: 0 }
  button {
    flex: auto;
    flex-direction: column;
    gap: 0.15rem;
    height: auto;
    padding: 0.35rem 0;
    font-size: 0.7rem;
  }
  button :global(svg) { width: 1.25rem; height: 1.25rem }
}
