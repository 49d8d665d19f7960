// A dinner is saved as its seed and the orders that were given, and is restored by playing those
// again. So no saved text, however it was edited, can make a game that the rules couldn't.
import json { Json }
import ./game { Game }
import ./orders { Order }

pub data Given { tick: Int, order: Order }
pub data Journal is Json { seed: Int, tick: Int = 0, orders: List<Given> = [] }

pub fn Journal.replay(self) -> Game {
  var game = Game(@seed)
  for given in @orders {
    game.run_until(given.tick)
    _ = game.obey(given.order)
  }

  game.run_until(@tick)
  game
}
