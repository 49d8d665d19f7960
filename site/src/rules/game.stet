// The state of one dinner. Only an order or a tick changes it, so start from game/obeying.stet or
// game/time.stet.
import ./captain { Outlook }
import ./cargo
import ./clock { Course }
import ./evening { Craving, Evening, Pass }
import ./ledger { books }
import ./menu { Dish, Good }
import ./orders { Order }
import ./point { Point }
import ./port { Port, Warehouse }
import ./ship { Refit, Ship }
import ./voyage { Ports }

part game/obeying, game/time, game/waiter, game/diners, game/sailing, game/coffee
part game/queries, game/specs

pub const starting_sugar = 700

pub const ship_names: List<Text> = [
  "Peppercorn", "Caraway", "Saffron", "Juniper", "Clove", "Sorrel",
]

pub type News =
  | served(Course)
  | passed(Pass)
  | craved(Craving)
  | cleared(Port)
  | warehouse_lost(dish: Dish, crumbs: Int)
  | diverted(ship: Text, to: Dish)
  | launched(ship: Text)

pub data Entry { tick: Int, news: News }

// `bowl` is the sugar in the sugar bowl, which pays for everything and is the score at coffee.
pub type Game {
  pub readonly evening: Evening,
  pub readonly ports: Ports,
  pub readonly tick: Int = 0,
  pub readonly bowl: Size = starting_sugar,
  pub readonly ships: List<Ship> = [],
  pub readonly chronicle: List<Entry> = [],
}
  // The sugar bowl is never cleared, so there's always somewhere to divert to.
  claim @ports.has(:sugar)
  // Ports come and go when the menu says.
  claim 0 <= @tick <= clock.coffee_tick
  claim every dish: Dish { @ports.has(dish) == dish.is_on_table_at(@tick) }
  claim every dish, port in @ports { port.dish == dish }
  // No ship is ever docked at, bound for or routed through a port that has gone.
  claim every ship in @ships { ship.voyage.keeps_to(@ports) }
  // Takings that have reached the sugar bowl are in it.
  claim every ship in @ships {
    if ship.voyage.is_home() { ship.strongbox == 0 }
  }

pub fn Game.new(seed: Int) -> Game {
  evening = Evening(seed)
  var ports = Map<Dish, Port>()
  serve(:soup, edit ports, evening)
  var game = Game { evening, ports }
  game.record(:served(:soup))
  game.launch_ship()
  game
}

pub fn Game.course(self) -> Course { clock.course_at(@tick) }
pub fn Game.is_over(self) -> Bool { @tick >= clock.coffee_tick }
pub fn Game.dishes(self) -> List<Dish> { Dish.all.filter(dish => @ports.has(dish)) }

pub fn Game.has_warehouse(self, dish: Dish) -> Bool { @ports.get(dish)?.warehouse is not none }

fn Game.launch_ship(edit self) {
  name = ship_names[@ships.size]
  @ships.push(Ship(name, @ports[:sugar].place))
  @record(:launched(name))
}

fn Game.record(edit self, take news: News) { @chronicle.push(Entry { tick: @tick, news }) }
