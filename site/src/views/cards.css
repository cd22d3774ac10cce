.sheet {
  position: absolute;
  top: max(1rem, 5vh);
  left: 50%;
  translate: -50% 0;
  display: grid;
  gap: 0.8rem;
  width: min(30rem, 100% - 1.5rem);
  max-height: calc(100% - 2rem);
  padding: 1.4rem 1.6rem;
  overflow-y: auto;
  text-align: center;
  animation: fade-in 0.9s;
}

h1 {
  margin: -0.5rem 0 0;
  font: 400 clamp(1.4rem, 5vw, 1.9rem) / 1.15 var(--font-heading);
}

p { color: var(--quiet); text-wrap: pretty }

dl {
  display: flex;
  justify-content: space-around;
  gap: 0.8rem;
  margin: 0;
}

dl div { display: grid; align-content: space-between }
dt { color: var(--quiet); font-size: 0.78rem }
dd { margin: 0; font: 1.5rem var(--font-heading); white-space: nowrap }

button { min-height: 2.75rem; font-size: 1rem }

.title { top: auto; bottom: 1rem; background: rgb(16 24 46 / 0.9) }
.title h1 { margin: 0; font-size: clamp(1.7rem, 7vw, 2.6rem) }

/* On a wide screen, this card stands beside the scene. */
@media (aspect-ratio > 1.2) {
  .title {
    top: 50%;
    bottom: auto;
    left: 4vw;
    translate: 0 -50%;
    width: min(30rem, 52%);
    gap: 1rem;
  }
}

@media (height < 36rem) and (width > 36rem) {
  .sheet { gap: 0.5rem; padding: 0.9rem; font-size: 0.8rem }
  .winter { top: 1rem; left: 1rem; translate: none; width: min(22rem, 42%) }
  h1, .title h1, dd { font-size: 1.2rem }
}
