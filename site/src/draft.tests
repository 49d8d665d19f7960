import ./rules/dinners { routed, told }

test "a new route keeps a stop's orders while it's moved, and drops them when it's removed" {
  var draft = Draft.new_route([:butter])
  expect not draft.is_ready()
  draft.add_stops([:butter, :bread])
  draft.toggle_orders_at(:bread)
  draft.set_open_orders(StopOrders { load: :nothing })
  draft.set_stops([:bread, :butter])
  expect draft.is_ready() and draft.open_stop == :bread
  expect draft.cargo_orders == told(:bread, load: :nothing)
  draft.pick(:bread)
  expect draft == Draft.new_route([:butter])
}

test "reopened orders keep their ship and their stops, and a pick opens any but the bowl" {
  var draft = Draft.reopened_orders(0, routed([:sugar, :butter, :bread]).ships[0].voyage)
  expect draft.open_stop == :butter
  for dish in [Dish.bread, :sugar, :salt] { draft.pick(dish) }
  draft.add_stops([:salt, :soup])
  expect draft.stops == [:sugar, :butter, :bread] and draft.open_stop == :bread
  expect draft.ship(1) == 0
}
