@import "stet/look";

@palette { color: #f2a93b; gray: cool }

:root {
  --font-heading: "Iowan Old Style", "Palatino Linotype", Palatino, "Book Antiqua", Georgia, serif;
  --night: rgb(16 24 46 / 0.82);
  --paper: #f8f2e4;
  --quiet: #c3cadb;
  --sun: #f6b84b;
  --ice: #bfe0ff;
}

main {
  position: fixed;
  inset: 0;
  overflow: hidden;
  background: #0c1428;
  color: var(--paper);
}

#stage {
  position: absolute;
  inset: 0;
  width: 100%;
  height: 100%;
  touch-action: none;
  user-select: none;
  cursor: crosshair;
}

p { margin: 0 }

h2 {
  margin: 0;
  color: var(--quiet);
  font: 600 0.7rem/1.5 var(--font-sans);
  letter-spacing: 0.12em;
  text-transform: uppercase;
}

.panel {
  border-radius: 0.8rem;
  background: var(--night);
  box-shadow: 0 2px 12px rgb(0 0 0 / 0.2);
}

@keyframes fade-in {
  from { opacity: 0 }
}

