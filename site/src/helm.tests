import test_tabs { css, in_row, wait }
import ./playing {
  center_of, color_at, dish, load_up_to, pick, resume, resume_with_skiff_and_brig, sail, sit_down,
  text_of,
}
import ./rules/dinners { dinner, two_banking_ships, two_ships }

with test_tabs

test "dragging from the butter to the bread plots a route that earns what the prices say" {
  tab = sit_down()
  tab.drag(dish("Butterwick"), dish("Breadford"))
  expect tab.has_text(css("#summary"), "Hauls butter to Breadford and crumbs to Butterwick.")
  tab.click("Set sail")
  tab.click("1×")
  while text_of(tab, "#aloft") == "0" { wait(500ms) }

  // The butter cost 100 and fetched 324, and the crumbs for the way back cost 84.
  expect text_of(tab, "#bowl") == "600" and text_of(tab, "#aloft") == "240"

  // The red ship is drawn in its berth, up and to the right of the middle of the bread.
  (x, y) = center_of(tab, "Breadford")
  color = color_at(tab, (x + 18.0, y - 22.0))
  expect (color.r, color.g, color.b) == (0xc8, 0x37, 0x2d)
}

test "picking a stop again takes it off, and one stop isn't a route" {
  tab = sit_down()
  tab.drag(dish("Saltcombe"), dish("Sugar Bowl"))
  expect tab.has_text(css("#summary"), "No stop wants what another sells.")
  expect tab.has_text(css("#summary"), "banks the takings")
  tab.press_in(dish("Soupthampton"), "enter")
  tab.click(dish("Sugar Bowl"))
  expect text_of(tab, ".stop") == "Saltcombe | Soupthampton"
  tab.click(dish("Saltcombe"))
  expect tab.is_disabled("Set sail")
  tab.drag(dish("Breadford"), dish("Butterwick"))
  expect text_of(tab, "#summary")
    == "Hauls soup to Breadford and crumbs to Soupthampton. Leaves butter behind. A lap takes 25 s. "
      + "Earns about 910 a minute."
}

test "the summary doesn't promise salt that the ship never has room for" {
  tab = sit_down()
  for town in ["Breadford", "Butterwick", "Saltcombe"] { tab.click(dish(town)) }
  expect text_of(tab, "#summary")
    == "Hauls crumbs to Butterwick and butter to Breadford. Leaves salt behind. A lap takes 24 s. "
      + "Earns about 850 a minute."
}

test "the summary goes by the hull and the cargo of whichever ship is selected" {
  tab = resume_with_skiff_and_brig()
  tab.click(in_row("Caraway", "New route"))
  tab.drag(dish("Butterwick"), dish("Sugar Bowl"))

  // The two are 270 apart, which is 39 ticks for a brig and 36 for a skiff. A call takes 13.
  expect text_of(tab, "#summary")
    == "No stop wants what another sells. A lap takes 11 s, and banks the takings. "
      + "Earns nothing."
  tab.click("Peppercorn")
  expect tab.is_visible("Route for Peppercorn")
  expect text_of(tab, "#summary")
    == "Hauls crumbs to Butterwick. A lap takes 10 s, and banks the takings. " + "Earns nothing."
  tab.click("Set sail")
  expect tab.texts(css(".route"))[0] == "Butterwick → Sugar Bowl"
}

test "a new route and its cargo orders go to whichever ship is selected when it sets sail" {
  tab = resume(two_banking_ships(until: 10))
  caraway = text_of(tab, ".ship:nth-child(2)")
  tab.click(in_row("Caraway", "New route"))
  pick(tab, ["Breadford", "Butterwick"])
  load_up_to(tab, "Breadford", 3)
  tab.click("Peppercorn")
  expect tab.is_visible("Route for Peppercorn")
  expect text_of(tab, "#stop-orders strong") == "Breadford" and tab.value("How many") == "3"
  expect text_of(tab, "#summary").ends_with("Earns about 1,030 a minute.")
  tab.click("Set sail")
  expect text_of(tab, ".ship:nth-child(1) :is(.route, .cargo-orders)")
    == "Breadford → Butterwick | Breadford: Load up to 3 crumbs"
  expect text_of(tab, ".ship:nth-child(2)") == caraway
}

test "plotting a route to a stockpile changes nothing in the dinner" {
  tab = sit_down()
  tab.click("Warehouses")
  tab.click(in_row("Butterwick", "Build · 400"))
  tab.type("Warehouse at Butterwick", "Stockpile soup")
  saved = tab.stored(:local, "dinner")
  tab.drag(dish("Soupthampton"), dish("Butterwick"))
  expect text_of(tab, "#summary").starts_with("Hauls soup to Butterwick. A lap")
  tab.click("Cancel")
  expect text_of(tab, "#bowl, .contents") == "300 | Empty, holds 120"
  expect tab.stored(:local, "dinner") == saved

  // Soup still costs 10, and Breadford pays 38.
  tab.click("Trades")
  expect text_of(tab, ".trades tbody tr > *").contains("soup to Breadford | 28 |")
}

test "the dinner waits while a route is plotted, and a canceled one is never sailed" {
  tab = sit_down()
  tab.drag(dish("Butterwick"), dish("Breadford"))
  tab.click("4×")
  wait(2s)
  expect text_of(tab, ".now") == "Soup 2:00"
  tab.click("Cancel")
  wait(4s)
  expect text_of(tab, ".now") == "Soup 1:44" and text_of(tab, "#bowl") == "700"
}

test "with an empty bowl, the first mate's button banks the largest takings" {
  tab = resume(two_ships(until: 300))
  expect text_of(tab, ".words p") == "Captains buy on its credit. Peppercorn has 576 to bank."
  tab.click("Bank them")
  expect tab.texts(css(".doing"))[0] == "Bound for Sugar Bowl" and not tab.is_visible("Bank them")
}

test "a drag that's interrupted, or that ends on bare cloth, plots nothing" {
  tab = sit_down()
  (from, to) = (center_of(tab, "Butterwick"), center_of(tab, "Breadford"))
  tab.finger_down(css(".board"), from.0, from.1)
  tab.finger_move(css(".board"), to.0, to.1)
  tab.cancel_touch()
  tab.hover(dish("Butterwick"))
  tab.pointer_down()
  tab.point_at(css(".board"), 30.0, 280.0)
  tab.pointer_up()
  expect not tab.is_visible("Set sail")
}

test "a drag from a dish that's cleared meanwhile plots only the dish that it ends on" {
  tab = resume(dinner(until: 1140))
  tab.click("Carry on")
  tab.hover(dish("Soupthampton"))
  tab.pointer_down()
  wait(2s)
  tab.hover(dish("Breadford"))
  tab.pointer_up()
  expect text_of(tab, ".stop") == "Breadford"
  expect text_of(tab, "#summary")
    == "Pick two or more dishes, in the order of call. The dinner will wait."
}

test "a route is stitched between its own stops, in its ship's color" {
  tab = sit_down()
  tab.click("Buy a ship · 500")
  sail(tab, "Saltcombe", "Soupthampton")
  wait(250ms)

  // The two stand in the same row, and the second ship is blue, with its lane 1.5 pixels lower.
  (x, y) = center_of(tab, "Soupthampton")
  colors = List.filled_by(14, i => color_at(tab, (x + 150.0 + F64(i), y + 1.5)))
  expect colors.any(color => color.a > 150 and color.b > 150 and color.r < 60)
  expect color_at(tab, (x + 150.0, y + 12.0)).a == 0
}
