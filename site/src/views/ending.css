.caption {
  position: absolute;
  bottom: 1.5rem;
  left: 50%;
  translate: -50% 0;
  display: flex;
  align-items: center;
  gap: 1rem;
  padding: 0.4rem 0.5rem 0.4rem 1.2rem;
  width: max-content;
  animation: fade-in 1.5s;
}

.caption p { font: clamp(1rem, 4vw, 1.3rem) var(--font-heading) }

.swatch {
  display: inline-block;
  width: 0.7em;
  height: 0.7em;
  margin-inline-end: 0.55em;
  border-radius: 50%;
}

/* These match the colors in paint/trails.stet. */
.summer-1 { background: #ff7b72 }
.summer-2 { background: #ffab4d }
.summer-3 { background: #ffe45e }
.summer-4 { background: #9cf07a }
.summer-5 { background: #5fe3e0 }
.summer-6 { background: #8fb4ff }
.summer-7 { background: #e79bff }

.summers { flex: none; border: 0; background: none; --row-background: transparent }
.summers :global(:is(th, td)) { height: auto; padding: 0.3rem 0.5rem; background: none }

.choices button { font-size: inherit }

/* The card, which style.css sizes, can be too narrow here for the table's five columns. */
@media (width < 72rem) {
  .summers :global(:is(th, td)) { padding: 0.2rem 0.15rem; font-size: 0.78rem }
  .summers :global(:is(th, td):first-child) { text-align: start }
  .summers :global(th), .summers :global(th *) { white-space: normal }
}

/* It's narrowest on a phone on its side. */
@media (width < 46rem) and (aspect-ratio > 1.2) {
  .summers :global(:is(th, td)) { padding-inline: 0.1rem; font-size: clamp(0.62rem, 2vw, 0.78rem) }
  .choices button { padding-inline: 0.2rem; font-size: 0.72rem }
}
