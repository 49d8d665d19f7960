.orders { display: flex; flex-wrap: wrap; gap: 0.4rem }
.orders > :global(button) { position: relative; flex: 1 }

ul { display: grid; gap: 0.5rem; margin: 0.6rem 0 0; padding: 0; list-style: none }

.ship {
  position: relative;
  margin: 0;
  padding: 0.35rem 0.6rem 0.5rem;
  border: 1px solid transparent;
  border-left: 5px solid var(--ship);
  border-radius: 8px;
  background: #ffffff0a;
  font-size: 0.9rem;
  line-height: 1.35;
}

.ship.selected { border-color: var(--ship); background: color-mix(in srgb, var(--ship) 14%, transparent) }
.ship .orders { margin-top: 0.3rem }

.line { display: flex; align-items: baseline; justify-content: space-between; gap: 0.5rem }
.route { margin: 0 }
.cargo-orders { margin: 0; color: var(--gold); font-size: 0.85rem }
.reopen { position: relative; flex: none; margin-top: 0.2rem }
.undo { display: flex; align-items: center; gap: 0.5rem; margin-top: 0.4rem; line-height: 1.1 }
.undo button { position: relative; flex: none }
.doing { text-align: right }
.strongbox { color: var(--gold); white-space: nowrap }

/* The name's button covers the whole card, under the other buttons. */
.name { position: static; width: auto; background: none; font-size: 1.1rem; font-weight: bold }
.name::after { content: ""; position: absolute; inset: 0 }

/* High contrast takes away the card's tint, and gives every button a box. */
@media (forced-colors: active) {
  .ship.selected { outline: 3px solid Highlight; outline-offset: -3px }
  .name { padding-inline: 0.3rem; margin-left: -0.3rem; border: 0 }
  .selected .name { background: Highlight; color: HighlightText }
}
