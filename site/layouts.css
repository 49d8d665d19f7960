/* Every window has just one of four layouts. At the browser's usual text size, a rem is 16 pixels.

                    Width             Height        The helm goes      The lists go
   Desktop          over 56rem        over 34rem    under the table    beside both
   Tablet           36rem to 56rem    over 34rem    under the table    under that
   Sideways phone   over its height   up to 34rem   beside the table   under both
   Upright phone    up to 36rem       the rest      under the table    under that

   A screen gets each view's own sheet, its layout's block here, and whichever of the last two
   blocks names it. No block undoes another. Their rules are nested in .game, so that they outrank
   the views' own. The tests are in src/layouts/. */

/* Desktop */
@media (width > 56rem) and (height > 34rem) {
  .game {
    grid-template:
      "top top" auto
      "stage side" minmax(0, 1fr)
      "helm side" auto / minmax(0, 1fr) 22.5rem;
    gap: 0.5rem 0.75rem;
    height: 100dvh;
    min-height: 34rem;
    padding: 0.5rem 0.75rem 0.75rem;

    /* The stage gives way to the helm, so the table goes by the window alone. It's upright in one
       whose stage would be taller than it's wide, with the helm at its lowest. */
    @media (width <= calc(100vh + 12rem)) {
      .board { --shape: 2 / 3 }
    }

    /* This leaves the stage two thirds of its height, even under a top bar of two rows. */
    .helm:has(.stops) { flex-wrap: nowrap }
    .words:has(.stops) { align-self: center; max-height: calc(100dvh / 3 + 0.5rem) }

    /* The padding keeps a focus ring from being cut off. */
    .stops {
      margin: -0.2rem;
      padding: 0.2rem;
      scroll-padding: 0.2rem;
      scrollbar-color: #ecc77770 var(--panel);
      scrollbar-width: thin;
    }
  }
}

/* Tablet. The table always lies sideways. The page scrolls, so a draft can be as tall as it likes. */
@media (36rem < width <= 56rem) and (height > 34rem) {
  .game {
    grid-template: "top" auto "stage" min(64vw, 90svh) "helm" auto "side" auto / minmax(0, 1fr);
    gap: 0.5rem 0.75rem;
    min-height: 34rem;
    padding: 0.5rem;

    .helm { position: sticky; top: 0.25rem; z-index: 1 }
  }
}

/* Upright phone */
@media (width <= 36rem) and ((orientation: portrait) or (height > 34rem)) {
  .game {
    --stage-height: clamp(120vw, 100svh - 16rem, 144vw);
    grid-template: "top" auto "stage" var(--stage-height) "helm" auto "side" auto / minmax(0, 1fr);
    gap: 0.5rem 0.75rem;
    min-height: 34rem;
    padding: 0.5rem;

    .top-bar h1 { order: -2 }
    .top-bar .controls { order: -1 }
    .helm { position: sticky; top: 0.25rem; z-index: 1 }

    /* While there's a draft, the table leaves room on the screen for the helm. */
    &:has(.stops) { --stage-height: min(144vw, 100svh - 15rem) }

    .helm:has(.stops) {
      display: grid;
      grid-template: minmax(0, 1fr) auto / 1fr 1fr;
      height: 14.25rem;
      row-gap: 0.2rem;
      padding: 0.3rem 0.6rem;
    }

    .words:has(.stops) { grid-column: span 2 }
    #summary { font-size: 0.85rem }
  }
}

/* Sideways phone. The helm goes beside the table, and the lists peep up below. */
@media (orientation: landscape) and (height <= 34rem) {
  .game {
    grid-template:
      "top top" auto
      "stage helm" calc(100svh - 4.75rem)
      "side side" auto / minmax(0, 1fr) max(14rem, 32%);
    gap: 0.25rem;
    padding: 0.25rem;

    /* One line has to hold the whole bar, so the title is left to screen readers. */
    .top-bar {
      flex-wrap: nowrap;
      padding-inline: 0.25rem;

      h1 { position: absolute; width: 1px; height: 1px; overflow: hidden; clip-path: inset(50%) }
      ol { min-width: 0 }
      li:not(.coffee) { font-size: 0.8rem }
      dl { gap: 0.5rem; white-space: nowrap }
      dd { font-size: 1.1rem }
    }

    /* The table is scrolled to along with the time and the score above it. */
    .stage { scroll-margin-top: 4rem }

    /* The words give way if there's too little room, so the buttons always show. */
    .helm {
      z-index: 1;
      display: grid;
      grid-template-rows: minmax(0, 1fr) auto;
      grid-auto-columns: 1fr;
      gap: 0.3rem;
      padding: 0.4rem 0.5rem;
    }

    .words { grid-column: span 2; align-self: stretch; overflow-y: auto }
    .helm > button { grid-row: 2; padding-inline: 0.4rem }
    .helm > button:only-of-type { grid-column: span 2 }
    #headline, .stops > strong { display: block; font-size: 1rem; line-height: 1.25 }
    #summary { font-size: 0.8rem }
    .stops ul { gap: 0.15rem }
    .stops li { padding: 0; font-size: 0.8rem }
    .stops li > button:not(.chip) { width: 24px; min-width: 0; height: 30px; min-height: 0; padding: 6px }
    .chip { gap: 0.2rem; padding-right: 0.35rem }

    /* The help has width to spare, and no height. */
    .welcome {
      width: min(42rem, 100vw - 1rem);
      padding-block: 1rem;

      .basics { gap: 0.2rem; margin: 0.3rem 0 0 }
      .basics p { font-size: 0.9rem }
      footer { margin-top: 0.4rem }
    }
  }
}

/* Both phones. The helm has room for three or four low lines. */
@media (width <= 36rem), (orientation: landscape) and (height <= 34rem) {
  .game {
    /* The table lies whichever way suits the stage. */
    @container stage (orientation: portrait) {
      .board { --shape: 2 / 3 }
    }

    .words:has(.stops) { align-self: stretch; overflow-y: auto }

    #stop-orders {
      position: relative;
      gap: 0.15rem;
      padding: 0.15rem 0.25rem;

      strong, .order { flex-basis: 100% }
      .order, .quota { gap: 0.15rem 0.25rem }
      label { min-width: 2.75rem; font-size: 0.8rem }
      select { height: 2.1rem; min-height: 0; padding: 0 1.75rem 0 0.3rem }
      button { position: absolute; top: 0; right: 0; height: 1.6rem; min-height: 0; padding-inline: 0.6rem }
    }
  }
}

/* Both phones and the desktop. A draft's height is limited, so its stops scroll, and the summary
   and the buttons stay. */
@media not ((36rem < width <= 56rem) and (height > 34rem)) {
  .game {
    .words:has(.stops) { display: flex; flex-direction: column }
    .stops :is(ul, li) { max-width: 100% }

    /* A glow along the foot shows that there's more, until the end scrolls up and covers it. */
    .stops {
      align-content: start;
      min-height: 2.5rem;
      overflow-y: auto;
      overscroll-behavior: contain;
      background:
        linear-gradient(var(--panel), var(--panel)) bottom / 100% 1rem no-repeat local,
        linear-gradient(transparent, #ecc77770) bottom / 100% 0.9rem no-repeat;
    }
  }
}
