.helm {
  grid-area: helm;
  display: flex;
  flex-wrap: wrap;
  align-items: center;
  justify-content: end;
  gap: 0.5rem;
  min-height: 6.25rem;
  padding: 0.4rem 1rem;
  border: 1px solid #ffffff18;
  border-radius: 12px;
  background: var(--panel);
}

.words { flex: 1 1 18rem; min-width: 0 }
strong { color: var(--gold); font-size: 1.1rem }
p { margin: 0.2rem 0 0; line-height: 1.25 }

.stops { display: flex; flex-wrap: wrap; align-items: center; gap: 0.25rem 0.75rem }
.stops :global(ul) { min-height: 0; gap: 0.3rem }
.stops :global(button) { margin-block: -0.2rem }

.stops :global(li) {
  gap: 0;
  padding: 0 0.6rem 0 0.1rem;
  border: 2px solid var(--ship);
  border-radius: 1rem;
  font-size: 0.9rem;
}

@media (max-width: 56rem) {
  .helm { position: sticky; top: 0.25rem; z-index: 1 }
}

/* On a phone, a long draft rises over the foot of the table, to keep Set sail on the screen. */
@media (max-width: 36rem) {
  .helm:has(.stops) { bottom: 0; row-gap: 0.2rem; padding-inline: 0.6rem }
  #summary { font-size: 0.9rem }
}
