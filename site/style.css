@import "stet/look";

@palette { color: #f2a93b; gray: cool }

/*
A media query can't use a variable, so the screens that the style sheets tell apart are named here.

  wide      aspect-ratio > 1.2     A card has room beside the caterpillar. Any other screen is
                                   upright. paint/camera.stet draws the same line.
  compact   width < 46rem, or      It's a phone, either way up, so the panels and margins shrink.
            height < 30rem
  narrow    width < 36rem          A card nearly fills the width, and no advice fits between panels.
  short     wide, height < 36rem   A card nearly fills the height.
*/

:root {
  --font-heading: "Iowan Old Style", "Palatino Linotype", Palatino, "Book Antiqua", Georgia, serif;
  --night: rgb(16 24 46 / 0.82);
  --paper: #f8f2e4;
  --quiet: #c3cadb;
  --sun: #f6b84b;
  --ice: #bfe0ff;

  /* The mute button has the top right corner of every screen, so cards and dialogs keep clear. */
  --edge: 1rem;
  --top-edge: max(var(--edge), env(safe-area-inset-top));
  --tool-size: 2.75rem;
  --corner: calc(var(--top-edge) + var(--tool-size) + 0.5rem);
}

/* Compact. */
@media (width < 46rem), (height < 30rem) {
  :root { --edge: 0.5rem }
}

main {
  position: fixed;
  inset: 0;
  overflow: hidden;
  background: #0c1428;
  color: var(--paper);

  /* What the browser may make of fingers on the tundra and on a summer's buttons. */
  --gestures: none;
}

/* Those may be all that's in view of an enlarged page, so a pinch on them has to bring it back. */
main.enlarged { --gestures: pinch-zoom }

#stage {
  position: absolute;
  inset: 0;
  width: 100%;
  height: 100%;
  touch-action: var(--gestures);
  user-select: none;
  cursor: crosshair;
}

p { margin: 0 }

h2 {
  margin: 0;
  color: var(--quiet);
  font: 600 0.7rem/1.5 var(--font-sans);
  letter-spacing: 0.12em;
  text-transform: uppercase;
}

.panel {
  border-radius: 0.8rem;
  background: var(--night);
  box-shadow: 0 2px 12px rgb(0 0 0 / 0.2);
}

@keyframes fade-in {
  from { opacity: 0 }
}

dialog { background: #131c35; color: var(--paper) }
dialog h1 { font-weight: 400 }

/* A sheet is a card that stands in front of the scene. Its place and size are at the end. */
.sheet {
  position: absolute;
  display: flex;
  flex-direction: column;
  gap: 0.9rem;
  padding: 1.4rem clamp(1rem, 4vw, 1.6rem);
  overflow-y: auto;
  outline: none;
  background: rgb(16 24 46 / 0.92);
  text-align: center;
  animation: fade-in 0.9s;
}

.sheet h1 { margin: 0; font: 400 clamp(1.4rem, 5vw, 1.9rem) / 1.15 var(--font-heading) }
.sheet h2 { margin-bottom: -0.6rem }
.sheet > p, .prose > p { color: var(--quiet); text-wrap: balance }
.sheet .moult { color: var(--paper) }
.sheet .moult strong { color: var(--sun) }
.sheet button { min-height: 2.75rem; font-size: 1rem }
.sheet dl { display: flex; justify-content: space-around; gap: 0.8rem; margin: 0 }
.sheet dl div { display: grid; align-content: space-between }
.sheet dt { color: var(--quiet); font-size: 0.78rem }
.sheet dd { margin: 0; font: 1.5rem var(--font-heading); white-space: nowrap }
.title h1 { font-size: clamp(1.7rem, 7vw, 2.6rem) }

.buttons { display: flex; flex-wrap: wrap; justify-content: center; gap: 0.3rem }
.buttons button { flex: auto; padding-inline: 0.4rem }

/* Where the help is too long for the screen, it scrolls, and the buttons stay in view. */
.prose {
  display: grid;
  gap: inherit;
  min-height: 0;
  margin-bottom: -0.3rem;
  padding-bottom: 0.7rem;
  overflow-y: auto;
  scrollbar-width: thin;
  mask: linear-gradient(to top, transparent, black 0.9rem);
}

/* Narrow: a card's words are smaller and closer. */
@media (width < 36rem) {
  .sheet { gap: 0.6rem; padding-block: 0.8rem; font-size: 0.82rem; line-height: 1.3 }
  .sheet dl { gap: 0.4rem }
  .sheet dd { font-size: 1.2rem }
  .sheet h2 { margin-bottom: -0.4rem }
}

/* Short: they're smaller still, and each figure has a line of its own. */
@media (aspect-ratio > 1.2) and (height < 36rem) {
  .sheet { gap: 0.4rem; padding: 0.5rem; font-size: 0.78rem; line-height: 1.25 }
  .sheet h1 { font-size: 1.2rem }
  .sheet dl { flex-direction: column; gap: 0 }
  .sheet dl div { display: flex; justify-content: space-between; align-items: baseline }
  .sheet dd { font-size: 1rem }
  .sheet h2 { margin-bottom: -0.3rem }
}

/*
Below 72rem, the ending's card can be too narrow for its figures and table at their full size. The
table's frame reaches 10 pixels into this padding, and views/ending.css tightens its cells.
*/
@media (width < 72rem) {
  .ending { padding-inline: 0.65rem }
  .ending dd { font-size: 1.1rem }
}

/*
Where each card stands, and how large it is. A screen is either upright or wide, and no rule here
overrides another. The camera in paint/camera.stet keeps its subject clear of the title and the
ending, and the winter's card stays clear of the sleeper, at the bottom of the screen.
*/

/* Upright: the cards are centered, and the mute button's corner is left above them. */
@media (aspect-ratio <= 1.2) {
  .sheet { left: 50%; translate: -50% 0; width: min(30rem, 100% - 1.5rem) }
  .title { bottom: 0.75rem; max-height: calc(70% - 0.75rem) }
  .winter { top: max(var(--corner), 5vh); max-height: calc(100% - var(--corner) - 0.75rem) }
  .ending { bottom: 0.75rem; max-height: 58% }
  dialog { max-height: calc(100% - 2 * var(--corner)) }
}

/* Wide: the title and the ending stand at the left, and the corner is left beside a dialog. */
@media (aspect-ratio > 1.2) {
  :root { --side-card-width: min(29rem, 39vw) }
  .title, .ending { top: 50%; translate: 0 -50% }
  .title { left: 3vw }
  dialog { max-width: calc(100% - 2 * var(--corner)) }

  @media (height >= 36rem) {
    .sheet { max-height: calc(100% - 2rem) }
    .title { width: var(--side-card-width) }
    .winter { top: max(1rem, 5vh); left: 50%; translate: -50% 0; width: min(30rem, 100% - 1.5rem) }
  }

  /* Short: the title widens for its help, and the winter's card moves aside for the sleeper. */
  @media (height < 36rem) {
    .sheet { max-height: calc(100% - 1rem) }
    .title { width: min(30rem, 56vw) }
    .winter { top: 0.5rem; left: 0.5rem; width: min(22rem, 42%) }
  }

  @media (width >= 46rem) {
    .ending { left: 3vw; width: var(--side-card-width) }
  }

  /* A phone on its side: the ending takes all the room that the trails leave, for its table. */
  @media (width < 46rem) {
    .ending { left: 0.5rem; width: calc(45vw - 0.5rem) }
  }
}
