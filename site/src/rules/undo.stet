// What the player can count on when undoing a refit. This is only for proofs.
import ./game { Game }
import ./orders { Order }

// An undo is refused only for want of an offer, of time or of room.
pub proof fn is_allowed_in_time(game: Game, index: Int) {
  claim Order.undo_refit(index).is_allowed_in(game)
    == (not game.is_over()
      and game.ships.get(index) is some(ship)
      and ship.last_refit is some(refit)
      and game.tick < refit.tick + 200
      and ship.hold.total() <= refit.old_hull.capacity)
}

// `later` is any dinner in which that refit is still the ship's latest. Game.step and Game.obey
// claim that nothing but another refit or an undo changes which that is.
pub fn refit_and_undo_later(edit game: Game, edit later: Game, index: Int) -> Bool {
  claim if result { later.bowl - old later.bowl == old game.bowl - game.bowl }
  claim if result { later.ships[index].hull == (old game).ships[index].hull }
  claim if result { not Order.undo_refit(index).is_allowed_in(later) }

  game.obey(:refit(index))
    and later.ships.get(index)?.last_refit == game.ships[index].last_refit
    and later.obey(:undo_refit(index))
}

// All that's lost is the offer for an earlier refit, which isn't reopened.
pub fn refit_and_undo_at_once(edit game: Game, index: Int) {
  require Order.refit(index).is_allowed_in(game)
  claim game.has_table_of(old game) and game.bowl == old game.bowl
  claim game.ships.size == old game.ships.size
  claim every i, ship in old game.ships {
    identical(game.ships[i], if i == index { ship.without_offer() } else { ship })
  }

  _ = game.obey(:refit(index))
  _ = game.obey(:undo_refit(index))
}
