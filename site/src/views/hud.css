.hud {
  position: absolute;
  inset: 0;
  display: grid;
  grid-template:
    "calendar . pause" auto
    "calendar . meals" auto
    "curl . forecast" 1fr
    "warmth advice forecast" auto
    / 13rem minmax(0, 1fr) 13rem;
  gap: 0.6rem 1rem;
  padding: var(--top-edge) var(--edge) max(1rem, env(safe-area-inset-bottom));
  pointer-events: none;
  user-select: none;
  animation: fade-in 0.8s;
}

section.panel, .meals { padding: 0.7rem 0.9rem }

.calendar { grid-area: calendar; align-self: start }
.meals { grid-area: meals; align-self: start; display: grid; grid-template-columns: auto auto; column-gap: 0.4rem }
.worth { grid-column: span 2 }
.warmth { grid-area: warmth; align-self: end }
.forecast { grid-area: forecast; align-self: end }
.advice { grid-area: advice; place-self: end center }

/* It stands beside the mute button, which has the corner. */
.pause {
  grid-area: pause;
  justify-self: end;
  width: var(--tool-size);
  height: var(--tool-size);
  margin-right: calc(var(--tool-size) + 0.4rem);
  border: 0;
  pointer-events: auto;
  touch-action: var(--gestures);
}

.figure {
  display: flex;
  align-items: center;
  gap: 0.4rem;
  font: 1.6rem/1.25 var(--font-heading);
  font-variant-numeric: lining-nums tabular-nums;
  white-space: nowrap;
}

.forecast .figure { font-size: 1.25rem }
.forecast canvas { display: block; width: 100%; margin: 0.2rem 0 0.5rem; border-radius: 0.4rem }
.leaves .figure { color: #b5e87a }
.growth .figure { color: var(--sun) }

.detail {
  color: var(--quiet);
  font-size: 0.85rem;
  font-variant-numeric: tabular-nums;
  white-space: nowrap;
}

.urgent { outline: 2px solid var(--ice) }
.urgent .detail { color: var(--ice); font-weight: 700 }

.bar {
  display: flex;
  height: 0.45rem;
  margin: 0.3rem 0;
  overflow: hidden;
  border-radius: 1rem;
  background: #39435c;
}

.lost { background: repeating-linear-gradient(120deg, var(--ice) 0 2px, transparent 2px 5px) }
.lived { background: var(--sun) }

/* The whole scale is drawn, and the part that isn't reached is covered. */
.warmth .bar { justify-content: end; background: linear-gradient(90deg, #7db8f0, #f6d66a 55%, #ff7a3c) }
.cold { background: #39435c }

.advice p {
  padding: 0.55rem 1.1rem;
  text-align: center;
  text-wrap: balance;
  animation: fade-in 0.4s;
}

.rolling { grid-area: curl; place-self: end start; position: relative }

.curl, .take-back {
  display: flex;
  align-items: center;
  gap: 0.5rem;
  width: auto;
  padding: 0.7rem 0.9rem;
  background: var(--night);
  pointer-events: auto;
  touch-action: var(--gestures);
}

/* It takes no room in the grid, so nothing moves under a finger as it comes and goes. */
.take-back {
  position: absolute;
  bottom: calc(100% + 0.4rem);
  min-height: var(--tool-size);
  color: var(--sun);
  white-space: nowrap;
}

.curl[aria-pressed="true"] { background: var(--sun); color: #21160a }

@media (prefers-reduced-motion: no-preference) {
  .bump { animation: bump 0.25s }
}

@keyframes bump {
  from { scale: 1.18 }
}

/* Compact, as style.css calls it: the middle stays clear for the largest caterpillar, at any angle. */
@media (width < 46rem), (height < 30rem) {
  .hud { grid-template-columns: 9.2rem minmax(0, 1fr) 9.2rem; gap: 0.3rem; padding: var(--edge) }
  section.panel, .meals { padding: 0.3rem 0.55rem }
  h2 { font-size: 0.62rem; line-height: 1.3; letter-spacing: 0.06em }
  .figure { font-size: 1.1rem; line-height: 1.15 }
  .forecast .figure { font-size: 1rem }

  /* The rest of its column is 13.75rem tall, and the map shrinks to the height that's left. */
  .forecast canvas {
    max-width: calc((100dvh - 13.75rem) * var(--map-width) / var(--map-height));
    margin: 0.2rem auto 0.25rem;
  }

  .detail { font-size: 0.72rem; line-height: 1.25 }
  .bar { margin: 0.2rem 0 }
  .advice p { padding: 0.3rem 0.5rem; font-size: 0.8rem; line-height: 1.2 }
  .curl { padding-block: 1rem }
}

/* Narrow: there's no middle column, so the advice has a row of its own. */
@media (width < 36rem) and (orientation: portrait) {
  .hud {
    grid-template:
      "calendar pause" auto
      "calendar meals" auto
      "advice advice" auto
      "curl forecast" 1fr
      "warmth forecast" min-content
      / minmax(0, 9.2rem) minmax(0, 9.2rem);
    justify-content: space-between;
  }

  .advice { align-self: start }
}

/* Below 34rem, that row would cover the caterpillar, so the advice goes under the calendar. */
@media (width < 36rem) and (orientation: portrait) and (height < 34rem) {
  .hud {
    grid-template-areas:
      "calendar pause"
      "calendar meals"
      "advice meals"
      "curl forecast"
      "warmth forecast";
    grid-template-rows: var(--tool-size) auto auto 1fr min-content;
  }

  .forecast canvas { width: 6.2rem }
  .take-back { padding-inline: 0.55rem; font-size: 0.85rem }
  .take-back > :global(svg) { display: none }
}

/* On the smallest phones, either way up, the advice has only a thin column. */
@media (width < 32rem) and (height < 34rem) {
  .advice p { font-size: 0.72rem }
}
