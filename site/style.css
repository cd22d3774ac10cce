@import "stet/look";

@palette { color: #f2a93b; gray: cool }

main {
  position: fixed;
  inset: 0;
  overflow: hidden;
  background: #0c1428;
}

#stage {
  position: absolute;
  inset: 0;
  width: 100%;
  height: 100%;
  touch-action: none;
  user-select: none;
  cursor: crosshair;
}

.panel { position: absolute }
