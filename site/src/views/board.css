.stage {
  container: stage / size;
  display: grid;
  place-items: center;
  grid-area: stage;
}

/* The board is as large as fits the stage. Its layout decides whether it's upright, by giving it
   a --shape, which is its width over its height. */
.board {
  --shape: 3 / 2;

  /* This stops just short of the stage's height, so that rounding can't make the board overflow. */
  --greatest-height: 99.99cqh;
  container: board / size;
  position: relative;
  width: min(100cqw, var(--greatest-height) * (var(--shape)));
  aspect-ratio: var(--shape);
  user-select: none;
}

canvas {
  position: absolute;
  inset: 0;
  width: 100%;
  height: 100%;
}

/* The giants' arms fade into the dark, where the canvas's edge would otherwise cut them off. */
#table { mask-image: linear-gradient(var(--fade, to top), transparent, #000 2.5% 97.5%, transparent) }

/* Each dish has an unseen button over it, for the keyboard and for screen readers. A finger that
   starts on one drags a route, and anywhere else it scrolls the page. */
.dish {
  position: absolute;
  left: var(--x);
  top: var(--y);
  width: 13%;
  height: auto;
  aspect-ratio: 1;
  translate: -50% -50%;
  border-radius: 50%;
  background: none;
  cursor: pointer;
  touch-action: none;
}

.dish:focus-visible { outline: 3px solid #38271c }

/* An upright table has its x and y swapped, as it has on the canvas (paint/camera.stet). A dish's
   button is then a larger share of the board's width, since that's the table's short side. */
@container board (orientation: portrait) {
  #table { --fade: to right }
  .dish { left: var(--y); top: var(--x); width: 21% }
}
