.stage {
  container-type: size;
  display: grid;
  place-items: center;
  grid-area: stage;
}

.board {
  position: relative;
  width: min(100cqw, 150cqh);
  aspect-ratio: 3 / 2;
  user-select: none;
}

canvas {
  position: absolute;
  inset: 0;
  width: 100%;
  height: 100%;
}

@container (orientation: portrait) {
  .board {
    --across: 90deg;
    width: min(100cqw, 66.66cqh);
    aspect-ratio: 2 / 3;
  }
}

/* The giants' arms fade into the dark, where the canvas's edge would otherwise cut them off. */
#table { mask-image: linear-gradient(var(--across, 0deg), transparent, #000 2.5% 97.5%, transparent) }

/* Each dish has an unseen button over it, for the keyboard and for screen readers. A finger that
   starts on one drags a route, and anywhere else it scrolls the page. */
.dish {
  position: absolute;
  left: var(--x);
  top: var(--y);
  width: 13%;
  height: auto;
  aspect-ratio: 1;
  translate: -50% -50%;
  border-radius: 50%;
  background: none;
  cursor: pointer;
  touch-action: none;
}

.dish:focus-visible { outline: 3px solid #38271c }

@container (orientation: portrait) {
  .dish { left: var(--y); top: var(--x); width: 21% }
}

/* Beside the helm, the table is scrolled to along with the time and the score above it. */
@media (orientation: landscape) and (max-height: 34rem) {
  .stage { scroll-margin-top: 4rem }
}
