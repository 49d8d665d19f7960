.stage {
  container-type: size;
  display: grid;
  place-items: center;
  grid-area: stage;
}

/* --upright is 1 if the table runs down the screen, and 0 if it runs across. It's a hair lower than
   the stage, so that rounding can't make it overflow. */
.board {
  --upright: 0;
  --shape: calc((3 - var(--upright)) / (2 + var(--upright)));
  position: relative;
  width: min(100cqw, 99.99cqh * var(--shape));
  aspect-ratio: var(--shape);
  user-select: none;
}

canvas {
  position: absolute;
  inset: 0;
  width: 100%;
  height: 100%;
}

@media (max-width: 56rem), (max-height: 34rem) {
  @container (orientation: portrait) {
    .board { --upright: 1 }
  }
}

/* On a desktop the stage gives way to the helm, so the table goes by the window alone. It's upright
   in one whose stage would be taller than it's wide, with the helm at its lowest. */
@media (56rem < width <= calc(100vh + 12rem)) {
  .board { --upright: 1 }
}

/* The giants' arms fade into the dark, where the canvas's edge would otherwise cut them off. */
#table { mask-image: linear-gradient(calc(90deg * var(--upright)), transparent, #000 2.5% 97.5%, transparent) }

/* Each dish has an unseen button over it, for the keyboard and for screen readers. A finger that
   starts on one drags a route, and anywhere else it scrolls the page. */
.dish {
  position: absolute;
  left: calc(var(--x) + (var(--y) - var(--x)) * var(--upright));
  top: calc(var(--y) + (var(--x) - var(--y)) * var(--upright));
  width: calc(13% + 8% * var(--upright));
  height: auto;
  aspect-ratio: 1;
  translate: -50% -50%;
  border-radius: 50%;
  background: none;
  cursor: pointer;
  touch-action: none;
}

.dish:focus-visible { outline: 3px solid #38271c }

/* Beside the helm, the table is scrolled to along with the time and the score above it. */
@media (orientation: landscape) and (max-height: 34rem) {
  .stage { scroll-margin-top: 4rem }
}
