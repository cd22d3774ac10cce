/* This leaves the dialog room for its own padding, so that only the help ever scrolls. */
.stack { display: flex; flex-direction: column; max-height: calc(100dvh - 2 * var(--corner) - 3.5rem) }
h1 { margin: 0 }
.primary { touch-action: var(--gestures) }

/* On a wide screen, the mute button is beside the dialog, so it needs no room above. */
@media (aspect-ratio > 1.2) {
  .stack { max-height: calc(100dvh - 6rem) }
}

/* Compact, as style.css calls it. */
@media (width < 46rem), (height < 30rem) {
  .stack { gap: 0.5rem; font-size: 0.82rem; line-height: 1.3 }
  h1 { font-size: 1.3rem }
}
