expect dishes_during(:soup) == [:sugar, :bread, :butter, :salt, :soup]
expect Dish.soup.cleared_at() == 1150 and Dish.sugar.cleared_at() is none
expect Dish.soup.clearing_warning(899) is none and Dish.soup.clearing_warning(900) == 250
expect Dish.bread.is_buyer_of(:butter) and Dish.soup.is_buyer_of(:salt)
expect Good.soup.is_scarce_during(:roast) and not Good.soup.is_scarce_during(:soup)

test "every course opens a port, and every one but the last ends by clearing one" (course: Course) {
  expect Dish.all.any(dish => dish.first == course)
  expect course == :dessert or Dish.all.any(dish => dish.cleared_at() == course.ends_at() - 50)
}

test "every good has one maker, and a buyer elsewhere from the time that it's served" (good: Good) {
  [maker] = Dish.all.filter(dish => dish.makes == good) else panic("there isn't just one maker")
  expect not maker.is_buyer_of(good)
  expect dishes_during(maker.first).any(dish => dish.is_buyer_of(good))
}
