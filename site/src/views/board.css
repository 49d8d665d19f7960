.stage {
  container-type: size;
  display: grid;
  place-items: center;
  grid-area: stage;
}

.board {
  position: relative;
  width: min(100cqw, 150cqh);
  aspect-ratio: 3 / 2;
  user-select: none;
}

canvas {
  position: absolute;
  inset: 0;
  width: 100%;
  height: 100%;
}

@container (orientation: portrait) {
  .board {
    width: min(100cqw, 66.66cqh);
    aspect-ratio: 2 / 3;
  }
}
