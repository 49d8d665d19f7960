import test_tabs { css }
import ../playing { sit_down, text_of }
import ../rules/game { Game }
import ../rules/menu { Good }

with test_tabs

test "the menu opens at the next course, and stars what has to be stockpiled" {
  tab = sit_down()
  tab.click("Menu")
  expect text_of(tab, ".menu-card strong") == "Fishguard | Lemonster | Saladbury"
  expect text_of(tab, ".leaving") == "Cleared afterward: Fishguard and Lemonster"
  tab.click("Apricot tart, and cheese")
  expect text_of(tab, ".scarce") == "crumbs 170 ★ | lemon 230 ★ | butter 160 ★"
}

test "goods whose makers are still to come aren't starred" {
  tab = sit_down()
  tab.click("Menu")
  tab.click("Roast chicken and mash")
  expect text_of(tab, ".scarce") == "soup 150 ★"
  tab.click("Cream of tomato soup")
  expect text_of(tab, ".scarce") == ""
}

test "a good is starred just if a dinner has had it for sale, and no longer does" {
  tab = sit_down()
  tab.click("Menu")
  var dinner = Game(1), sold_so_far = List<Good>()
  for course in Course.all {
    dinner.run_until(course.starts_at())
    for_sale = dinner.goods_on_hand()
    sold_so_far += for_sale
    wants = menu.served_with(course).flat_map(dish => menu.wants(dish))
    gone = wants.filter(((good, _)) => sold_so_far.has(good) and not for_sale.has(good))
    tab.click(billing(course))
    expect tab.texts(css(".scarce")) == gone.map(((good, price)) => "{good.name} {price} ★")
  }
}

test "each dish's line says what it sells and wants, or that it's the bank" {
  tab = sit_down()
  tab.click("Menu")
  tab.click("Cream of tomato soup")
  expect tab.texts(css(".menu-card li")) == [
    "Sugar Bowl banks your takings",
    "Breadford sells crumbs, and wants butter 44 soup 38",
    "Butterwick sells butter, and wants salt 36 crumbs 28",
    "Saltcombe sells salt, and wants soup 34 cress 48",
    "Soupthampton sells soup, and wants salt 48 crumbs 40",
  ]
}

test "a line says that a dish sells or wants something just if it does" {
  tab = sit_down()
  tab.click("Menu")
  for course in Course.all {
    tab.click(billing(course))
    said = tab.texts(css(".menu-card li")).map(it => (it.contains("sells"), it.contains("wants")))
    expect said
      == menu.served_with(course).map(dish => (dish.makes is not none, dish.wanted().size > 0))
  }
}
