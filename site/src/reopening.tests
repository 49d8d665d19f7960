// A ship's cargo orders on its card, and changing them under way.
import test_tabs { BrowserTab, css, in_row, wait }
import ./playing { dish, resume, sit_down, text_of }
import ./rules/dinners { Plan, both, dinner, told, two_banking_ships, two_ships }

with test_tabs

fn resume_loading_nothing(tick: Int) -> BrowserTab {
  orders = told(:butter, load: :nothing)
  resume(dinner([(0, :set_route(0, [:butter, :bread])), (0, :set_cargo(0, orders))], until: tick))
}

test "a change in port is free and makes no fresh call, and it outlasts a reload" {
  tab = resume_loading_nothing(36)
  expect text_of(tab, ".cargo-orders") == "Butterwick: Load nothing"
  tab.click("Cargo orders")
  expect tab.value("Load") == "nothing"
    and text_of(tab, "#summary").contains("Leaves butter behind")
  tab.type("Load", "Load up to")
  tab.type("How many", "30")
  expect text_of(tab, "#summary").ends_with("Earns about 1,230 a minute.")
  tab.click("Save orders")
  expect text_of(tab, "#bowl, .doing") == "700 | At Butterwick" and tab.is_visible("Carry on")
  tab.click("4×")
  wait(2s)
  tab.reload()
  expect text_of(tab, ".doing, .cargo-orders, .contents")
    == "Bound for Breadford | Butterwick: Load up to 30 butter | Empty, holds 8"
  tab.click("4×")
  wait(3s)
  expect text_of(tab, ".contents") == "8 butter (8/8)"
}

test "the dinner waits while orders are open, the route is fixed, and Cancel changes nothing" {
  tab = resume_loading_nothing(100)
  tab.click("4×")
  tab.click("Cargo orders")
  saved = tab.stored(:local, "dinner")
  for town in ["Saltcombe", "Breadford", "Sugar Bowl"] { tab.click(dish(town)) }
  tab.drag(dish("Saltcombe"), dish("Soupthampton"))
  tab.type("Unload", "Unload all")
  expect text_of(tab, ".stop, .told") == "Butterwick | Load nothing | Breadford | Unload all"
  wait(1s)
  expect text_of(tab, ".now") == "Soup 1:50"

  // A dish's tip would take the Escape for itself.
  tab.hover(css("h1"))
  wait(1s)
  tab.press("escape")
  expect text_of(tab, ".cargo-orders") == "Butterwick: Load nothing"
  expect tab.stored(:local, "dinner") == saved and not tab.is_visible("Save orders")
}

test "open orders stay with their own ship, and don't end its call home" {
  tab = resume(two_ships([(0, :recall)], until: 50))
  tab.click(in_row("Caraway", "Cargo orders"))
  tab.type("Unload", "Unload nothing")
  tab.click("Peppercorn")
  expect tab.is_visible("Cargo orders for Caraway")
  tab.press("s")
  expect text_of(tab, ".doing, .route, .cargo-orders")
    == "Home | Butterwick → Breadford | Home | Saltcombe → Soupthampton | Saltcombe: Unload nothing"
}

test "a new route starts with no orders, even from orders that are open" {
  tab = resume_loading_nothing(100)
  tab.click("Cargo orders")
  tab.click("New route")
  tab.drag(dish("Butterwick"), dish("Breadford"))
  tab.click("Set sail")
  expect tab.count(css(".cargo-orders")) == 0
}

test "a change that isn't saved is forgotten on picking a haul from Trades, or on a reload" {
  tab = resume(two_banking_ships(until: 10))
  card = text_of(tab, ".ship:nth-child(1)")
  tab.click(in_row("Peppercorn", "Cargo orders"))
  tab.type("Load", "Load nothing")
  expect text_of(tab, ".told") == "Load nothing"
  is_reloaded = each(false, true)
  if is_reloaded {
    tab.reload()
    expect tab.count(css(".stops")) == 0
  } else {
    tab.click("Trades")
    tab.click("salt to Butterwick")
    expect tab.is_visible("Route for Peppercorn") and tab.is_enabled("Set sail")
    expect text_of(tab, ".stop, .told, #stop-orders") == "Saltcombe | Butterwick"
    tab.click("Fleet")
  }

  expect text_of(tab, ".ship:nth-child(1)") == card and tab.count(css(".cargo-orders")) == 0
  expect tab.texts(css(".route"))[0] == "Butterwick → Breadford → Sugar Bowl"
}

test "a cleared stop's orders leave the card, and the last stop's can still be changed" {
  orders = both(told(:bread, load: :up_to(2, :crumbs)), told(:soup, load: :up_to(3, :soup)))
  plan: Plan = [(0, :set_route(0, [:soup, :bread])), (0, :set_cargo(0, orders))]
  tab = resume(dinner(plan, until: 1149))
  expect text_of(tab, ".cargo-orders")
    == "Soupthampton: Load up to 3 soup | Breadford: Load up to 2 crumbs"
  tab.click("Carry on")
  wait(750ms)
  expect text_of(tab, ".cargo-orders") == "Breadford: Load up to 2 crumbs"
  tab.click("Cargo orders")
  expect text_of(tab, "#summary") == "Only one stop is left, so this ship needs a new route."
  tab.type("Load", "Captain's choice")
  tab.click("Save orders")
  expect tab.count(css(".cargo-orders")) == 0
}

test "a ship with no route has no orders to open" {
  expect not sit_down().is_visible("Cargo orders")
}
