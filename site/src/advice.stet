// The first mate's advice, which is whatever most needs the player's attention.
import ./prose
import ./rules/clock
import ./rules/flights
import ./rules/game { Game }
import ./rules/idleness
import ./rules/menu { Good }
import ./rules/orders { Order }
import ./rules/ship { Ship }

// No remedy costs anything, since the advice may change just as its button is pressed.
pub type Remedy = plot(ship: Int) | give(label: Text, order: Order)

pub data Advice { headline: Text, detail: Text, remedy: Remedy? = none }

pub fn for_game(game: Game) -> Advice {
  most_urgent_first = [
    on_first_route(game), on_coffee(game), on_new_course(game), on_warehouses(game),
    on_idle_ships(game), on_empty_bowl(game), on_craving(game), on_growth(game),
  ]
  most_urgent_first.filter_map(advice => advice).first() else on_quiet_times(game)
}

fn on_first_route(game: Game) -> Advice? {
  has_sailed = game.ships.any(ship => not ship.voyage.route.is_empty())
  if has_sailed or game.course() != :soup { return none }

  Advice {
    headline: "Drag from Butterwick to Breadford",
    detail: "Butter is cheap at the one and dear at the other. Your captain will do the trading.",
  }
}

fn on_coffee(game: Game) -> Advice? {
  if game.is_over() {
    return Advice { headline: "Coffee is served", detail: "The dinner is over." }
  }

  if game.tick < clock.last_call_tick { return none }
  left = clock.seconds_in(clock.coffee_tick - game.tick)
  Advice {
    headline: "The coffee is coming",
    detail: "Only what reaches the Sugar Bowl in the next {left} s will count. "
      + "Your last ship is {flights.seconds_from_home(game)} s from home.",
    remedy: if game.is_fleet_recalled() { none } else { :give("Bring them in", :recall) },
  }
}

fn on_new_course(game: Game) -> Advice? {
  course = game.course()
  if course.next() is some(next) and game.tick >= next.starts_at() - clock.clearing_ticks {
    return Advice { headline: "The waiter is clearing", detail: "The {next.name} is on its way." }
  }

  if course == :soup or game.tick != course.starts_at() { return none }
  Advice {
    headline: "The {course.name} is served",
    detail: "{prose.towns(menu.served_with(course))} are open for trade.",
    remedy: idleness.first_idle_ship(game).map(index => Remedy.plot(index)),
  }
}

fn on_warehouses(game: Game) -> Advice? {
  for dish, port in game.ports {
    warehouse = port.warehouse else continue
    if warehouse.stock.total() == 0 { continue }
    opening = warehouse.stockpiling.map(_ => Remedy.give("Open it", :open_warehouse(dish)))
    if dish.clearing_warning(game.tick) is not none {
      return Advice {
        headline: "{dish.town} is about to be cleared",
        detail: "Your warehouse will go with it, and the {warehouse.stock.total().with_noun("crumb")} inside.",
        remedy: opening,
      }
    }

    good = warehouse.stockpiling else continue
    buyer = menu.served_with(game.course()).first_where(it => it.is_buyer_of(good)) else continue
    if good.is_gone_by(game.course()) and port.stored(good) > 0 {
      route = if buyer == dish { "there" } else { "between the two" }
      return Advice {
        headline: "{buyer.town} is begging for {good.name}",
        detail: "Open your warehouse at {dish.town}, and route a ship {route}.",
        remedy: opening,
      }
    }
  }

  none
}

fn on_idle_ships(game: Game) -> Advice? {
  if game.ships.any(ship => ship.voyage.is_recalled) {
    return Advice {
      headline: "Ships that are called home earn nothing",
      detail: "Send them out again once they've banked their takings.",
      remedy: :give("Send them out", :resume),
    }
  }

  index = try idleness.first_idle_ship(game)
  Advice {
    headline: "{game.ships[index].name} needs a route",
    detail: "Join a dish that sells something to one that wants it. Trades has the list.",
    remedy: :plot(index),
  }
}

fn on_empty_bowl(game: Game) -> Advice? {
  if Good.all.all(good => good.home_price < game.bowl) { return none }
  most = try game.ships.map(ship => ship.strongbox).max()
  index = try game.ships.find_where(ship => ship.strongbox == most)
  richest = game.ships[index]
  prospects = if most > 0 {
    "{richest.name} has {most.with_commas()} to bank."
  } else if game.ships.any(ship => ship.hold.total() > 0) {
    "Sugar will come when the cargo aboard is sold."
  } else if game.ports.any((_, port) => (port.warehouse?.stock.total() else 0) > 0) {
    "Sugar will come when your warehouse's stock is sold."
  } else if oldest_to_undo(game) is some(ship) {
    "Undoing {ship.name}'s refit would return {ship.hull.refit_price.with_commas()}."
  } else {
    "With nothing to bank or to sell, it may be best to start over."
  }

  // Banking would bring the takings no sooner to a bowl that's next anyway, even after this call.
  can_bank = most > 0 and richest.voyage.next_docking() != :sugar
  Advice {
    headline: "The Sugar Bowl is all but empty",
    detail: "Captains buy on its credit. {prospects}",
    remedy: if can_bank { :give("Bank them", :bank(index)) } else { none },
  }
}

fn oldest_to_undo(game: Game) -> read Ship? {
  for index, ship in game.ships {
    if Order.undo_refit(index).is_allowed_in(game) { return ship }
  }

  none
}

fn on_craving(game: Game) -> Advice? {
  craving = try game.evening.craving_at(game.tick)
  Advice {
    headline: "{craving.diner.title} wants {craving.good.name} with the {craving.dish.vessel}",
    detail: "{craving.dish.town} will pay up to double for it, "
      + "for another {clock.seconds_in(craving.ends_at() - game.tick)} s.",
  }
}

fn on_growth(game: Game) -> Advice? {
  price = try Order.buy_ship.price_in(game)
  if game.course() == :dessert { return none }
  if price <= game.bowl {
    return Advice {
      headline: "You can afford another ship",
      detail: "Give it a route of its own, since prices sink wherever you deliver too much.",
    }
  }

  index = try game.ships.find_where(ship => game.bowl + ship.strongbox >= price)

  // This follows the Bank button on the ship's card. So unlike on_empty_bowl, it offers to bank
  // during a call at the stop before the bowl.
  Advice {
    headline: "{game.ships[index].name}'s takings would buy another ship",
    detail: "They're yours to spend once they've reached the Sugar Bowl.",
    remedy: if game.ships[index].voyage.announced_port() == :sugar {
      none
    } else {
      :give("Bank them", :bank(index))
    },
  }
}

fn on_quiet_times(game: Game) -> Advice {
  year = clock.year_at(game.tick)
  Advice {
    headline: "Year {year} of the dinner, and you are {18 + year}",
    detail: proverb(game.course()),
  }
}

table proverb(course: clock.Course) -> Str {
  :soup    => "A route that calls at the Sugar Bowl banks its takings on every lap."
  :fish    => "Read the menu. What's cheap today may be worth a fortune once its dish has gone."
  :roast   => "Of all these plates, only Canterberry will see the dessert. A warehouse there is safe."
  :dessert => "Ships and warehouses count for nothing at coffee. Only sugar does."
}
