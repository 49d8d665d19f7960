/* Each layout adds to these, in site/layouts.css. */
.helm {
  grid-area: helm;
  display: flex;
  flex-wrap: wrap;
  align-items: center;
  justify-content: end;
  gap: 0.5rem;
  min-height: 6.25rem;
  padding: 0.4rem 1rem;
  border: 1px solid #ffffff18;
  border-radius: 12px;
  background: var(--panel);
}

.words { flex: 1 1 18rem; min-width: 0 }
strong { color: var(--gold); font-size: 1.1rem }
p { margin: 0.2rem 0 0; line-height: 1.25 }

.stops { display: flex; flex-wrap: wrap; align-items: center; gap: 0.25rem 0.75rem }
.stops :global(ul) { min-height: 0; gap: 0.3rem }
.stops :global(li > button:not(.chip)) { margin-block: -0.2rem }

.stops :global(li) {
  gap: 0;
  padding: 0 0 0 0.1rem;
  border: 2px solid var(--ship);
  border-radius: 1rem;
  font-size: 0.9rem;
}

.fixed { display: flex; flex-wrap: wrap; margin: 0; padding: 0; list-style: none }
.fixed li { display: flex; margin: 0 }
.fixed .chip { padding-left: 0.5rem }

.chip {
  display: flex;
  flex-shrink: 1;
  align-items: center;
  gap: 0.35rem;
  padding: 0.2rem 0.6rem 0.2rem 0;
  background: none;
}

.chip :global(svg) { flex: none; color: var(--gold) }
.stops :global(li):has([aria-expanded="true"]) { background: color-mix(in srgb, var(--ship) 35%, transparent) }
.chip > span { white-space: normal; text-align: left }
.told { color: var(--gold); font-size: inherit }

/* High contrast leaves the colors of icons and of the stops' handles alone. */
@media (forced-colors: active) {
  .chip :global(svg), .stops :global(li > [aria-pressed="false"]) { color: ButtonText }
}
