.helm {
  grid-area: helm;
  display: flex;
  flex-wrap: wrap;
  align-items: center;
  justify-content: end;
  gap: 0.5rem;
  min-height: 6.25rem;
  padding: 0.4rem 1rem;
  border: 1px solid #ffffff18;
  border-radius: 12px;
  background: var(--panel);
}

.words { flex: 1 1 18rem; min-width: 0 }
strong { color: var(--gold); font-size: 1.1rem }
p { margin: 0.2rem 0 0; line-height: 1.25 }

.stops { display: flex; flex-wrap: wrap; align-items: center; gap: 0.25rem 0.75rem }
.stops :global(ul) { min-height: 0; gap: 0.3rem }
.stops :global(li > button:not(.chip)) { margin-block: -0.2rem }

.stops :global(li) {
  gap: 0;
  padding: 0 0 0 0.1rem;
  border: 2px solid var(--ship);
  border-radius: 1rem;
  font-size: 0.9rem;
}

.fixed { display: flex; flex-wrap: wrap; margin: 0; padding: 0; list-style: none }
.fixed li { display: flex; margin: 0 }
.fixed .chip { padding-left: 0.5rem }

.chip {
  display: flex;
  flex-shrink: 1;
  align-items: center;
  gap: 0.35rem;
  padding: 0.2rem 0.6rem 0.2rem 0;
  background: none;
}

.chip :global(svg) { flex: none; color: var(--gold) }
.stops :global(li):has([aria-expanded="true"]) { background: color-mix(in srgb, var(--ship) 35%, transparent) }
.chip > span { white-space: normal; text-align: left }
.told { color: var(--gold); font-size: inherit }

@media (max-width: 56rem) {
  .helm { position: sticky; top: 0.25rem; z-index: 1 }
}

/* On a phone or a desktop, a draft's height is limited. Its stops scroll, and the summary and the
   buttons stay. */
@media (max-width: 36rem), (orientation: landscape) and (max-height: 34rem), (width > 56rem) {
  .words:has(.stops) { display: flex; flex-direction: column; align-self: stretch; overflow-y: auto }
  .stops :global(:is(ul, li)) { max-width: 100% }

  /* A glow along the foot shows that there's more, until the end scrolls up and covers it. */
  .stops {
    align-content: start;
    min-height: 2.5rem;
    overflow-y: auto;
    overscroll-behavior: contain;
    background:
      linear-gradient(var(--panel), var(--panel)) bottom / 100% 1rem no-repeat local,
      linear-gradient(transparent, #ecc77770) bottom / 100% 0.9rem no-repeat;
  }
}

/* This leaves the stage two thirds of its height, even under a top bar of two rows. */
@media (width > 56rem) and (height > 34rem) {
  .helm:has(.stops) { flex-wrap: nowrap }
  .words:has(.stops) { align-self: center; max-height: calc(100dvh / 3 + 0.5rem); overflow-y: visible }

  /* The padding keeps a focus ring from being cut off. */
  .stops {
    margin: -0.2rem;
    padding: 0.2rem;
    scroll-padding: 0.2rem;
    scrollbar-color: #ecc77770 var(--panel);
    scrollbar-width: thin;
  }
}

@media (max-width: 36rem) {
  .helm:has(.stops) {
    display: grid;
    grid-template: minmax(0, 1fr) auto / 1fr 1fr;
    height: 14.25rem;
    row-gap: 0.2rem;
    padding: 0.3rem 0.6rem;
  }

  .words:has(.stops) { grid-column: span 2 }
  #summary { font-size: 0.85rem }
}

/* Beside the table, the words give way if there's too little room, so the buttons always show. */
@media (orientation: landscape) and (max-height: 34rem) {
  .helm, .helm:has(.stops) {
    position: static;
    display: grid;
    grid-template-rows: minmax(0, 1fr) auto;
    grid-auto-columns: 1fr;
    height: auto;
    gap: 0.3rem;
    padding: 0.4rem 0.5rem;
  }

  .words { grid-column: span 2; align-self: stretch; overflow-y: auto }
  .helm > button { grid-row: 2; padding-inline: 0.4rem }
  .helm > button:only-of-type { grid-column: span 2 }
  strong { display: block; font-size: 1rem; line-height: 1.25 }
  #summary { font-size: 0.8rem }
  .stops :global(ul) { gap: 0.15rem }
  .stops :global(li) { padding: 0; font-size: 0.8rem }
  .chip { gap: 0.2rem; padding-right: 0.35rem }
  .stops :global(li > button:not(.chip)) { width: 24px; min-width: 0; height: 30px; min-height: 0; padding: 6px }
}

/* High contrast leaves the colors of icons and of the stops' handles alone. */
@media (forced-colors: active) {
  .chip :global(svg), .stops :global(li > [aria-pressed="false"]) { color: ButtonText }
}
