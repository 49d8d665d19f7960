// The ports stand in a row, 100 apart.
fn in_a_row(dishes: [Dish]) -> Ports {
  var ports = Map<Dish, Port>()
  for i, dish in dishes { ports[dish] = Port(dish, Point(100.0 * F64(i), 0.0)) }
  ports
}

fn next_calls(edit voyage: Voyage, ports: Ports, count: Int) -> List<Dish> {
  var calls = List<Dish>()
  for _ in 0..1000 {
    if voyage.advance(ports[voyage.port].place, 10.0) { calls.push(voyage.port) }
    if calls.size == count { break }
  }

  calls
}

test "a route repeats, and goes on from where it was after a trip to the bank" {
  ports = in_a_row([:sugar, :bread, :salt, :soup])
  var voyage = Voyage(Point {})
  voyage.follow([:salt, :soup, :bread])
  expect next_calls(edit voyage, ports, 4) == [:salt, :soup, :bread, :salt]
  voyage.bank()
  expect next_calls(edit voyage, ports, 3) == [:sugar, :soup, :bread]
}

test "a new route starts at its first stop, even after a trip to the bank" {
  ports = in_a_row([:sugar, :bread, :salt, :soup])
  var voyage = Voyage(Point {})
  voyage.follow([:salt, :soup])
  expect next_calls(edit voyage, ports, 1) == [:salt]
  voyage.follow([:bread, :soup])
  voyage.bank()
  expect next_calls(edit voyage, ports, 2) == [:sugar, :bread]
}

test "in a call, a ship announces its own port and not its next docking, until it's sent on" {
  ports = in_a_row([:sugar, :bread, :salt])
  var voyage = Voyage(Point {})
  voyage.follow([:bread, :sugar])
  expect voyage.announced_port() == :bread and voyage.next_docking() == :bread
  expect next_calls(edit voyage, ports, 1) == [:bread]
  expect voyage.announced_port() == :bread and voyage.next_docking() == :sugar
  voyage.follow([:salt, :bread])
  expect voyage.is_at(:bread)
    and voyage.announced_port() == :salt
    and voyage.next_docking() == :salt
}

test "a recalled ship stays home until it's told to resume" {
  ports = in_a_row([:sugar, :bread, :salt])
  var voyage = Voyage(Point {})
  voyage.follow([:salt, :bread])
  voyage.recall()
  expect next_calls(edit voyage, ports, 9) == [:sugar] and voyage.is_home()
  voyage.resume()
  expect next_calls(edit voyage, ports, 2) == [:salt, :bread]
}

test "a ship diverts to the port that's nearest to itself, and then sails what's left of its route" {
  var ports = in_a_row([:sugar, :butter, :bread, :salt, :soup])
  var voyage = Voyage(Point(130.0, 0.0))
  voyage.follow([:soup, :salt, :bread])
  _ = ports.swap_remove(:soup)
  voyage.adapt_to(ports)
  expect next_calls(edit voyage, ports, 4) == [:butter, :salt, :bread, :salt]
}

test "a diversion to the bowl goes on from the bowl's place in the route, unless it's also to bank" {
  var voyage = Voyage(Point(10.0, 0.0))
  voyage.follow([:soup, :salt, :sugar, :bread])
  ports = in_a_row([:sugar, :salt, :bread])
  voyage.adapt_to(ports)
  is_banked = each(false, true)
  if is_banked { voyage.bank() }
  expect next_calls(edit voyage, ports, 2) == [:sugar, if is_banked { :salt } else { :bread }]
}

test "a ship with one stop left goes there and waits" {
  var voyage = Voyage(Point {})
  voyage.follow([:soup, :salt])
  ports = in_a_row([:sugar, :salt])
  voyage.adapt_to(ports)
  expect next_calls(edit voyage, ports, 9) == [:sugar, :salt] and voyage.route == [:salt]
}

test "a docked ship is carried along with its dish" {
  var voyage = Voyage(Point {})
  expect not voyage.advance(Point(50.0, 70.0), 1.0)
  expect voyage.place == Point(50.0, 70.0)
}

test "striking off a stop that's behind a ship doesn't make it skip the next" {
  var ports = in_a_row([:sugar, :soup, :bread, :salt, :butter])
  var voyage = Voyage(Point {})
  voyage.follow([:soup, :bread, :salt, :butter])
  expect next_calls(edit voyage, ports, 2) == [:soup, :bread]
  voyage.bank()
  _ = ports.swap_remove(:soup)
  voyage.adapt_to(ports)
  expect next_calls(edit voyage, ports, 2) == [:sugar, :salt]
}
