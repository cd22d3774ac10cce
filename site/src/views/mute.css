.mute {
  position: fixed;
  inset: var(--top-edge) var(--edge) auto auto;
  width: var(--tool-size);
  height: var(--tool-size);
  margin: 0;
  padding: 0;
  border: 0;
  touch-action: var(--gestures);
}

/* The icon is replaced at each press, and a finger that had landed on it would go unheard. */
.mute > :global(svg) { pointer-events: none }
