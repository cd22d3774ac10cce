ul {
  display: grid;
  gap: 0.65rem;
  margin: 0;
  padding: 0;
  color: var(--quiet);
  text-align: start;
}

li { display: grid; grid-template-columns: 1.3rem 1fr; gap: 0.7rem; margin: 0 }
li > :global(svg) { width: 1.3rem; height: 1.3rem; color: var(--sun) }
strong { color: var(--paper) }
kbd { border-color: #66739a; background: #2c3859; color: var(--paper); font-size: 0.9em }

.with-touch { display: none }

@media (pointer: coarse) {
  .with-touch { display: inline }
  .with-keys { display: none }
}

/* Compact, as style.css calls it. */
@media (width < 46rem), (height < 30rem) {
  ul { gap: 0.35rem }
  li { column-gap: 0.5rem }
}
