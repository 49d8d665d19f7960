import test_tabs { BrowserTab, becomes_true, in_row, wait }
import ../playing { dish, resume, sail, sit_down, text_of }
import ../rules/dinners { Plan, dinner, paying_route, prosperous, two_banking_ships }

with test_tabs

test "a new ship is paid for once, and gets a route of its own" {
  tab = sit_down()
  sail(tab, "Butterwick", "Breadford")
  tab.double_click("Buy a ship · 500")
  expect text_of(tab, "#bowl") == "200" and tab.is_disabled("Buy a ship · 1,000")
  tab.click(dish("Saltcombe"))
  tab.click(dish("Soupthampton"))
  tab.click("Set sail")
  expect text_of(tab, ".name") == "Peppercorn | Caraway"
  expect text_of(tab, ".route") == "Butterwick → Breadford | Saltcombe → Soupthampton"
  expect text_of(tab, ".doing") == "Bound for Butterwick | Bound for Saltcombe"

  // A new route that's abandoned leaves the old one alone.
  tab.click(in_row("Peppercorn", "New route"))
  expect tab.is_visible("Route for Peppercorn")
  tab.click(dish("Saltcombe"))
  tab.click("Cancel")
  expect text_of(tab, ".route") == "Butterwick → Breadford | Saltcombe → Soupthampton"
}

test "banked takings pay for a refit, and the ship then carries on" {
  tab = sit_down()
  expect text_of(tab, ".contents") == "Empty, holds 8"
  expect tab.is_disabled("Bank") and tab.is_disabled("Refit · 800")
  sail(tab, "Butterwick", "Breadford")
  tab.click("2×")
  expect becomes_true(20s, () => tab.is_visible("240 to bank"))
  tab.click("Bank")
  expect becomes_true(20s, () => tab.is_visible("0 to bank"))
  expect text_of(tab, "#bowl") == "840"
  tab.click("Refit · 800")
  expect text_of(tab, "#bowl") == "40" and text_of(tab, ".contents") == "8 crumbs (8/16)"
  expect becomes_true(5s, () => tab.is_visible("Bound for Butterwick"))
}

test "a card's buttons are for its own ship, whichever is selected" {
  plan: Plan = [(0, :set_route(0, paying_route)), (1100, :buy_ship)]
  tab = resume(dinner(plan, until: 1100))
  tab.click("Caraway")
  expect text_of(tab, ".doing") == "At Saltcombe | Needs a route"
  tab.click(in_row("Peppercorn", "Bank"))
  tab.click(in_row("Peppercorn", "Refit · 800"))
  expect text_of(tab, ".doing") == "Bound for Sugar Bowl | Needs a route"
  expect text_of(tab, ".contents").ends_with("(8/16) | Empty, holds 8")
}

test "an order that's given in port shows on the card at once" {
  plan: Plan = [(0, :set_route(0, [:butter, :bread]))]
  tab = resume(dinner(plan, until: 117))
  expect text_of(tab, ".doing") == "At Breadford" and not tab.is_disabled("Bank")
  tab.click("Bank")
  expect text_of(tab, ".doing") == "Bound for Sugar Bowl" and tab.is_disabled("Bank")
  tab.click("Call all home")
  expect text_of(tab, ".doing") == "Flying home"
  sail(tab, "Saltcombe", "Soupthampton")
  expect text_of(tab, ".doing, .route") == "Bound for Saltcombe | Saltcombe → Soupthampton"
  expect not tab.is_disabled("Bank")
}

test "a recalled fleet stays home until its routes are resumed" {
  tab = sit_down()
  sail(tab, "Butterwick", "Breadford")
  tab.click("Call all home")
  tab.click("4×")
  wait(2s)
  expect text_of(tab, ".doing") == "Home"
  tab.click("Resume routes")
  wait(250ms)
  expect text_of(tab, ".doing") == "Bound for Butterwick"
}

test "a fleet that's only partly home can be called in or sent out, and keeps its routes" {
  tab = resume(two_banking_ships([(300, :recall)], until: 400))
  expect text_of(tab, "#headline") == "Ships that are called home earn nothing"
  tab.click(in_row("Caraway", "New route"))
  sail(tab, "Saltcombe", "Butterwick")
  expect tab.is_visible("Call all home") and tab.is_visible("Resume routes")
  tab.click("Send them out")
  expect tab.is_visible("Call all home") and not tab.is_visible("Resume routes")
  expect text_of(tab, ".route") == "Butterwick → Breadford → Sugar Bowl | Saltcombe → Butterwick"
}

// The bowl has 5,960, which is enough to buy anything twice.
fn resume_rich() -> BrowserTab { resume(prosperous(until: 2300)) }

test "a double click refits a ship once, and another click refits it again" {
  tab = resume_rich()
  tab.double_click("Refit · 800")
  expect text_of(tab, "#bowl, .contents") == "5,160 | 8 cress (8/16)"
  wait(1s)
  tab.click("Refit · 2,000")
  expect text_of(tab, "#bowl, .contents") == "3,160 | 8 cress (8/30)"
}

test "a double click takes just the price on the button, whatever is bought" {
  (section, button, price) = each(
    ("Fleet", "Buy a ship · 500", 500),
    ("Fleet", "Refit · 800", 800),
    ("Warehouses", in_row("Breadford", "Build · 400"), 400),
  )
  tab = resume_rich()
  tab.click(section)
  tab.double_click(button)
  expect text_of(tab, "#bowl") == (5960 - price).with_commas()
}

test "a button that's dimmed does nothing, though it takes the focus" {
  tab = sit_down()
  sail(tab, "Butterwick", "Breadford")
  for button in ["Bank", "Refit · 800"] {
    tab.focus(button)
    tab.press("enter")
  }

  expect text_of(tab, "#bowl, .doing, .contents") == "700 | Bound for Butterwick | Empty, holds 8"
}

test "a card says what its own ship made or spent, less than a minute ago" {
  (tick, words) = each((34, "Made 0"), (35, "Spent 100"), (634, "Made 908"), (635, "Made 1,008"))
  tab = resume(dinner([(0, :set_route(0, [:butter, :bread])), (0, :buy_ship)], until: tick))
  expect text_of(tab, ".earnings") == "{words} in the last minute | Made 0 in the last minute"
}
