// The waiter serves each course, and clears plates away, when the menu says.
part of game

// The clock and the ports have to move together, so the helpers here get only the fields they need.
fn Game.follow_menu(edit self) {
  proved require not @is_over()
  claim @tick == old @tick + 1
  claim are_kept_or_new(@ports, old @ports)

  // A warehouse goes with its plate, and any other is untouched.
  claim every dish: Dish {
    identical(
      @warehouse_at(dish),
      if dish.is_on_table_at(@tick) { (old self).warehouse_at(dish) } else { none },
    )
  }

  // Nothing is saved from a cleared plate, or paid for it.
  claim @bowl == old @bowl and @ships.size == old @ships.size
  claim every i, ship in @ships { ship.has_same_load((old @ships)[i]) }

  // No ship turns unless its port has gone.
  claim every i, ship in @ships { ship.voyage.is_adapted_from((old @ships)[i].voyage, @ports) }

  tick = @tick + 1
  course = clock.course_at(tick)
  leaving = menu.leaving_at(tick)
  var news = List<News>()
  @tick = tick
  if tick == course.starts_at() {
    news.push(:served(course))
    serve(course, edit @ports, @evening)
  }

  // On most ticks nothing is cleared. The claim about turning then needs to know that a ship which
  // is left alone counts as adapted.
  prove every ship in @ships { ship.voyage.is_adapted_from(ship.voyage, @ports) } by {
    voyage.needs_no_adapting(ship.voyage, @ports)
  }

  if not leaving.is_empty() { news += clear_away(leaving, edit @ports, edit @ships) }
  for item in news { @record(item) }
}

fn serve(course: Course, edit ports: Ports, evening: Evening) {
  claim every dish: Dish {
    ports.has(dish) == ((old ports).has(dish) or menu.dishes_during(course).has(dish))
  }

  claim are_kept_or_new(ports, old ports)

  dishes = menu.dishes_during(course)
  for at, dish in dishes {
    invariant every it: Dish {
      ports.has(it) == ((old ports).has(it) or dishes[..at].has(it))
    }

    if not ports.has(dish) {
      ports[dish] = Port(dish, evening.place_of(dish, F64(course.starts_at())))
    }
  }
}

fn clear_away(leaving: [Dish], edit ports: Ports, edit ships: List<Ship>) -> List<News> {
  proved require ports.has(:sugar) and not leaving.has(:sugar)

  var news = List<News>()
  for dish in leaving {
    news.push(:cleared(ports[dish]))
    if ports[dish].warehouse?.stock.total() is some(lost) { news.push(:warehouse_lost(dish, lost)) }
  }

  was_bound_for = ships.map(ship => ship.voyage.port)
  remove_ports(leaving, edit ports, edit ships)
  for i, dish in was_bound_for {
    if leaving.has(dish) { news.push(:diverted(ships[i].name, ships[i].voyage.port)) }
  }

  news
}

// The ports all go before any ship turns, so that none diverts to a plate that's leaving too.
fn remove_ports(leaving: [Dish], edit ports: Ports, edit ships: List<Ship>) {
  proved require ports.has(:sugar) and not leaving.has(:sugar)
  claim every dish: Dish {
    ports.has(dish) == ((old ports).has(dish) and not leaving.has(dish))
  }

  claim every dish, port in ports { identical(port, (old ports)[dish]) }
  claim ships.size == old ships.size
  claim every i, ship in ships { ship.voyage.is_adapted_from((old ships)[i].voyage, ports) }

  ports.retain((dish, _) => not leaving.has(dish))
  for edit ship in ships { ship.voyage.adapt_to(ports) }
}
