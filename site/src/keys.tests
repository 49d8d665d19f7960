import test_tabs { css, wait }
import ./playing { dish, resume_with_skiff_and_brig, sail, sit_down, text_of }

with test_tabs

test "the fleet can be commanded from the keyboard alone" {
  tab = sit_down()
  tab.press_in("Buy a ship · 500", "enter")
  tab.press("escape")
  expect not tab.is_visible("Set sail")
  tab.press("n")
  tab.press("r")
  tab.press("s")
  expect tab.is_visible("Route for Peppercorn")
  for town in ["Saltcombe", "Soupthampton"] { tab.press_in(dish(town), "enter") }
  tab.press_in("Move Saltcombe", "space")
  tab.press("right")
  tab.press("space")
  tab.press("s")
  expect text_of(tab, ".selected .name") == "Caraway"
  expect text_of(tab, ".doing") == "Bound for Soupthampton | Needs a route"
  for key in ["p", "n", "b"] { tab.press(key) }
  wait(2s)
  expect text_of(tab, ".now, .selected .doing") == "Soup 2:00 | Bound for Sugar Bowl"
}

test "the key for banking turns only the selected ship" {
  tab = resume_with_skiff_and_brig()
  tab.click("Caraway")
  sail(tab, "Butterwick", "Breadford")
  tab.click("Caraway")
  expect text_of(tab, ".doing") == "At Sugar Bowl | Bound for Butterwick"
  tab.press("b")
  expect text_of(tab, ".doing") == "At Sugar Bowl | Bound for Sugar Bowl"
}

test "the keyboard can find out what a refit does before it's affordable, and what Aloft means" {
  tab = sit_down()
  tab.focus("New route")
  for _ in 0..2 { tab.press("tab") }
  wait(1s)
  expect text_of(tab, "[role=tooltip]")
    == "Walnut brig: holds 16, and flies a little slower. "
      + "You can undo it within 20 seconds, if the cargo fits the old hold."
  tab.focus("Pause")
  for _ in 0..2 { tab.press("shift+tab") }
  wait(1s)
  expect text_of(tab, "[role=tooltip]").starts_with("Takings that your ships haven't brought")
}

test "Tab reaches everything that has a tip" {
  set_time_limit(120s)
  tab = sit_down()
  tab.click(each("Fleet", "Trades", "Warehouses", "Menu", "Log"))
  tips = tab.count(css("[data-tip]"))
  var reached = Set<Text>()
  for _ in 0..50 {
    if reached.size == tips { break }
    tab.press("tab")
    if tab.count(css(":focus")) == 0 { continue }
    if tab.attribute(css(":focus"), "data-tip") is some(tip) { reached.add(tip) }
  }

  expect reached.size == tips
}
