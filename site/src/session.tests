import json
import test_tabs { BrowserTab, becomes_true, open_blank_tab, open_tab, wait }
import ./playing { resume, sail, sit_down, text_of }
import ./rules/dinners { dinner, two_ships }

with test_tabs

test "a reload brings the dinner back, paused" {
  tab = sit_down()
  sail(tab, "Butterwick", "Breadford")
  expect becomes_true(20s, () => tab.is_visible("240 to bank"))
  wait(1s)
  before = text_of(tab, ".now, #bowl, #aloft, .route, .contents")
  tab.reload()
  wait(3s)
  expect text_of(tab, ".now, #bowl, #aloft, .route, .contents") == before
  expect tab.is_visible("Carry on")
}

test "an order that's given while the dinner is paused is saved" {
  tab = sit_down()
  tab.click("Buy a ship · 500")
  tab.reload()
  expect text_of(tab, "#bowl, .name") == "200 | Peppercorn | Caraway"
}

test "replaying a dinner saves a fresh one with the same seed, and keeps the score" {
  tab = resume(dinner(until: 4795, seed: 3))
  tab.click("Carry on")
  wait(1s)
  tab.click("Replay this dinner")
  expect saved_in(tab) == dinner(seed: 3)
  expect tab.stored(:local, "best score") == "700"
}

// This is written out, since a dinner that a test encodes would follow a change in the format.
test "a save with cargo orders and an undo opens as it always has" {
  saved = `{"seed":1,"tick":600,"orders":[`
    + `{"tick":0,"order":{"set_route":[0,["salt","butter","sugar"]]}},`
    + `{"tick":0,"order":{"set_cargo":[0,[`
    + `["salt",{"load":{"up_to":[4,"salt"]},"unload":"captains_choice"}],`
    + `["butter",{"load":"nothing","unload":"everything"}]]]}},`
    + `{"tick":159,"order":{"refit":0}},{"tick":200,"order":{"undo_refit":0}}]}`
  tab = open_blank_tab()
  tab.store(:local, "dinner", saved)
  tab.visit("/")
  expect text_of(tab, "#bowl, .name, .doing") == "1,000 | Peppercorn | Bound for Saltcombe"
  expect text_of(tab, ".cargo-orders")
    == "Saltcombe: Load up to 4 salt | Butterwick: Load nothing · Unload all"
  expect text_of(tab, ".contents, .earnings") == "Empty, holds 8 | Made 300 in the last minute"
}

test "a save that can't be read gives a fresh dinner" {
  tab = open_blank_tab()
  tab.store(:local, "dinner", "soup stain")
  tab.visit("/")
  tab.click("Take command")
  expect text_of(tab, "#bowl") == "700"
}

test "the dinner goes on if the browser has no room to save it" {
  tab = sit_down()
  tab.set_storage_full(true)
  sail(tab, "Butterwick", "Breadford")
  expect becomes_true(20s, () => tab.is_visible("240 to bank"))
}

test "a worse dinner leaves the best score alone" {
  tab = resume(dinner(until: 4795, seed: 3))
  tab.store(:local, "best score", "5000")
  tab.click("Carry on")
  wait(1s)
  tab.reload()
  expect text_of(tab, "#score") == "700 grains in the Sugar Bowl"
  expect text_of(tab, "dialog dd").ends_with("| 5,000")
}

test "two tabs take turns at one dinner, and neither's orders are lost" {
  (first, second) = (sit_down(), sit_down())
  first.click("Buy a ship · 500")
  sail(first, "Saltcombe", "Soupthampton")
  second.click("Pick it up here")
  sail(second, "Butterwick", "Breadford")
  wait(2s)
  expect first.is_visible("The dinner has moved on") and text_of(first, ".now") == "Soup 2:00"
  first.close()
  second.reload()
  expect text_of(second, ".name, .route")
    == "Peppercorn | Butterwick → Breadford | Caraway | Saltcombe → Soupthampton"
}

test "a save that's erased, damaged or can't be replaced doesn't set the dinner back" {
  tab = resume(dinner(until: 100))
  match each(0..3) {
    0 => tab.store(:local, "dinner", none)
    1 => tab.store(:local, "dinner", "soup stain")
    else => tab.set_storage_full(true)
  }

  tab.click("Call all home")
  tab.click("Carry on")
  wait(2500ms)
  expect text_of(tab, ".now, .doing") == "Soup 1:48 | Home"
  expect not tab.is_visible("The dinner has moved on")
}

test "a new course selects a ship that it has left idle" {
  tab = resume(two_ships(until: 1195))
  tab.click("Carry on")
  wait(2s)
  expect text_of(tab, ".now, .selected .name") == "Fish 2:00 | Caraway"
  tab.click("Route Caraway")
  expect tab.is_visible("Route for Caraway")
}

test "a tab that was left open doesn't wipe out what was played in another" {
  left_open = resume(dinner(until: 100))
  other = open_tab("/")
  other.set_frame_rate(4)
  other.click("Buy a ship · 500")
  sail(other, "Butterwick", "Breadford")
  other.close()
  left_open.press("escape")
  left_open.click("Carry on")
  wait(2s)
  left_open.reload()
  expect text_of(left_open, ".name, .route") == "Peppercorn |  | Caraway | Butterwick → Breadford"
}

// A tab that the browser has put to sleep may not hear of a save.
test "whatever a tab was doing or does next, it only adds to what another has saved" {
  is_heard = each(true, false)
  (before, after) = each(("n", "b"), ("r", "p"), ("p", "b"))
  tab = resume(dinner(until: 100))
  tab.press(before)
  theirs = dinner([(200, :buy_ship)], until: 300, seed: 2)
  tab.store(:local, "dinner", json.encode(theirs), is_heard: is_heard)
  for _ in 0..2 {
    for key in ["escape", after] { tab.press(key) }
    wait(1500ms)
    saved = saved_in(tab)
    expect saved.seed == 2 and saved.tick >= 300 and saved.orders.first() == theirs.orders[0]
  }

  expect saved_in(tab) != theirs
}

fn saved_in(tab: BrowserTab) -> Journal {
  json.decode<Journal>(tab.stored(:local, "dinner") else panic("nothing was saved"))
}
