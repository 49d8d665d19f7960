expect Evening(7) == Evening(7) and Evening(7) != Evening(8)

test "two dishes never stand in the same spot" (seed: u16, course: Course) {
  evening = Evening(seed)
  for second in 10..120 by 20 {
    time = F64(course.starts_at() + second * ticks_per_second)
    places = menu.dishes_during(course).map(dish => evening.place_of(dish, time))
    expect places.all(place => spots.has(place) and places.count(other => other == place) == 1)
  }
}

test "a pass carries a dish to another spot, and is over before it's cleared" (seed: u16) {
  evening = Evening(seed)
  expect evening.passes.size == 20
  for pass in evening.passes {
    expect pass.from != pass.to
    expect evening.place_of(pass.dish, F64(pass.tick - 1)) == pass.from
    expect evening.place_of(pass.dish, F64(pass.tick + 15)) == pass.from.mix(pass.to, 0.5)
    expect evening.place_of(pass.dish, F64(pass.tick + 30)) == pass.to
    expect pass.dish.served_at() < pass.tick < (pass.dish.cleared_at() else clock.coffee_tick) - 30
  }
}

test "a craving lasts 35 seconds, and is for something that the dish wants" (seed: u16) {
  evening = Evening(seed)
  expect evening.craving_at(479) is none and evening.craving_at(830) is none
  craving = evening.craving_at(829) else panic("there's no craving")
  expect craving.tick == 480 and craving.dish.is_buyer_of(craving.good)
}
