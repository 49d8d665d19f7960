// What's on the screen of a phone, whether it's upright or held sideways.
import test_tabs { BrowserTab, css, open_blank_tab, open_tab, wait }
import ../playing { center_of, dish, expect_on_screen, resume, sit_down, tap_in_turn, text_of }
import ../rules/dinners { Plan, dinner, longest_route, prosperous }
import ../rules/journal { Journal }
import ../rules/orders { Order }

with test_tabs

test "the table turns to fit an upright phone" {
  tab = open_tab("/")
  tab.click("Take command")
  tab.resize(390, 800)
  wait(100ms)
  box = tab.bounding_box(css("#cloth"))
  expect box.height > box.width and box.width > 340.0
  expect tab.color_at(css("#cloth"), box.width / 2.0, box.height * 0.7).r > 220
  expect not tab.overflows_horizontally(css("html"))
}

test "a finger plots a route on a phone" {
  tab = sit_down()
  tab.resize(390, 844)
  (from, to) = (center_of(tab, "Saltcombe"), center_of(tab, "Soupthampton"))
  tab.finger_down(css(".board"), from.0, from.1)
  tab.finger_move(css(".board"), to.0, to.1)
  tab.finger_up()
  expect text_of(tab, ".stop") == "Saltcombe | Soupthampton" and tab.is_visible("Set sail")
}

test "on an upright phone, the summary and Set sail stay on the screen, up to the longest route" {
  (width, height) = each((390, 844), (375, 667), (320, 568))
  tab = resume(dinner(until: 2400))
  tab.resize(width, height)
  for stop in longest_route {
    tab.click(dish(stop.town))
    for box in [tab.bounding_box(css("#summary")), tab.bounding_box("Set sail")] {
      expect box.y >= 0.0 and box.y + box.height <= F64(height)
    }
  }

  expect not tab.overflows_horizontally(css("html"))
  expect text_of(tab, "#summary")
    == "Hauls butter to Spudleigh, gravy to Spudleigh and mash to Roastock. "
      + "Leaves crumbs, salt, cress and berries behind. A lap takes 64 s, and banks the takings. "
      + "Earns about 860 a minute."
  tab.click("Set sail")
  expect text_of(tab, ".doing") == "Bound for Butterwick"
}

test "a phone that's held sideways shows every dish, and Set sail beside them" {
  tab = open_blank_tab()
  tab.add_touch_screen()
  tab.resize(667, 375)
  tab.visit("/")
  tab.click("Take command")
  towns = ["Sugar Bowl", "Breadford", "Butterwick", "Saltcombe", "Soupthampton"]

  // The cards are drawn on the canvas.
  table = [css("#table")] + towns.map(town => dish(town))
  expect_on_screen(tab, table, (667, 375))
  for town in ["Butterwick", "Breadford"] { tab.click(dish(town)) }
  expect_on_screen(tab, table + [css("header"), "Set sail"], (667, 375))
  expect not table.any(it => tab.bounding_box(it).overlaps(tab.bounding_box("Set sail")))
}

const sideways = [(667, 375), (844, 390), (932, 430)]

// The table, the time, the score and all of the helm show at once, and none covers another.
fn expect_all_in_view(tab: BrowserTab, size: (Int, Int)) {
  parts = ["#table", ".now", "#bowl", ".helm"].map(part => css(part))
  expect_on_screen(tab, parts, size)
  boxes = parts.map(part => tab.bounding_box(part))
  for i, box in boxes { expect not boxes[..i].any(other => other.overlaps(box)) }
  expect boxes[0].width >= 420.0 and not tab.overflows_horizontally(css("html"))

  // Nothing in the helm spills out of it, or runs under its buttons.
  (helm, words) = (boxes[3], tab.bounding_box(css(".words p")))
  for box in tab.bounding_boxes(css(".helm > button")) {
    expect box.y >= words.y + words.height and box.y + box.height <= helm.y + helm.height
  }
}

test "a sideways phone shows the longest advice with the table, the time and the score" {
  set_time_limit(120s)
  (tick, headline) = each(
    (2401, "Roastock is begging for soup"),
    (3300, "Butterwick is about to be cleared"),
    (4550, "The coffee is coming"),
  )
  plan: Plan = [
    (0, :build_warehouse(:butter)),
    (0, :stockpile(:butter, :soup)),
    (0, :set_route(0, [:soup, :butter])),
  ]
  tab = resume(dinner(plan, until: tick))
  expect text_of(tab, "#headline") == headline and tab.count(css(".helm > button")) == 2
  for size in sideways {
    tab.resize(size.0, size.1)
    expect_all_in_view(tab, size)
  }
}

test "a sideways phone shows the summary and Set sail with the table, up to the longest route" {
  set_time_limit(120s)
  size = sideways[each(0..sideways.size)]
  tab = resume(dinner(until: 2400))
  tab.resize(size.0, size.1)
  for stop in longest_route {
    tab.click(dish(stop.town))
    expect_all_in_view(tab, size)
  }

  tab.click("Set sail")
  expect text_of(tab, ".doing") == "Bound for Butterwick"
}

fn expect_table_clear(tab: BrowserTab, size: (Int, Int)) {
  expect_on_screen(tab, [css("#table"), css("#summary"), css(".helm > .primary")], size)
  expect not tab.bounding_box(css(".helm")).overlaps(tab.bounding_box(css("#table")))
  expect not tab.overflows_horizontally(css("html, .stops"))
}

test "however plotting starts on a phone, it brings the table into view, with the helm clear of it" {
  set_time_limit(240s)
  size = each((375, 667), (667, 375))
  plan: Plan = [(0, :set_route(0, [:bread, :salt]))]
  tab = resume(dinner(plan, until: 10), phone: size)
  starts = [
    ("Fleet", "New route"),
    ("Fleet", "Cargo orders"),
    ("Trades", "butter to Breadford"),
    ("Fleet", "Buy a ship · 500"),
  ]

  // All but the first of these start from a draft that's already open.
  for (section, button) in starts {
    tap_in_turn(tab, [section, button])
    expect_table_clear(tab, size)
  }

  tap_in_turn(tab, ["Cancel", "Fleet", "Route Peppercorn"])
  expect_table_clear(tab, size)
}

test "a finger can give orders on the longest route, and the helm never covers the table" {
  set_time_limit(240s)
  size = each((375, 667), (667, 375))
  tab = resume(dinner(until: 2400), phone: size)
  for stop in longest_route {
    tab.tap(dish(stop.town))
    expect_table_clear(tab, size)
  }

  tab.tap("Orders at Canterberry")
  tab.type("Load", "Load up to")
  tab.type("Unload", "Unload nothing")
  expect_table_clear(tab, size)
  tap_in_turn(tab, ["Done"])
  expect tab.is_focused("Orders at Canterberry") and not tab.is_visible("Done")
  tap_in_turn(tab, ["Set sail"])
  expect_on_screen(tab, [css("header"), css("#table")], size)
  expect text_of(tab, ".cargo-orders") == "Canterberry: Load up to 8 berries · Unload nothing"
}

test "the tap that starts a route presses nothing in the helm that slides under it" {
  tab = resume(dinner(until: 10), phone: (375, 667))
  tab.tap(dish("Saltcombe"))
  wait(500ms)
  expect text_of(tab, ".stop") == "Saltcombe" and tab.count(css("#stop-orders, .helm :focus")) == 0
}

// Peppercorn is in flight with takings to bank, and the bowl held 4,880 before these refits.
fn with_refits(count: Int) -> Journal {
  refit = (2150, Order.refit(0))
  prosperous(List.filled(count, refit), until: 2150)
}

test "Undo refit fits the card on a phone, and a finger can press it" {
  set_time_limit(120s)
  size = each((320, 568), (375, 667), (667, 375))
  tab = resume(with_refits(1), phone: size)
  tap_in_turn(tab, ["Refit · 2,000"])
  (card, undo) = (tab.bounding_box(css(".ship")), tab.bounding_box("Undo refit · +2,000"))
  expect card.x < undo.x and undo.x + undo.width < card.x + card.width
  expect card.y < undo.y and undo.y + undo.height < card.y + card.height
  expect not tab.bounding_boxes(css(".ship .orders button")).any(box => box.overlaps(undo))
  expect not tab.overflows_horizontally(css("html, .ship, .undo button"))
  tap_in_turn(tab, ["Undo refit · +2,000"])
  expect text_of(tab, "#bowl, .contents, .undo") == "4,080 | 8 roe (8/16)"
}

// At the foot of the page, the row above comes down when the button's row goes. It's Stet's page
// that drops the second click.
test "a double click on Undo refit presses nothing that slides under it" {
  set_time_limit(120s)
  (refits, price) = each((1, "800"), (2, "2,000"))
  x = each(10.0, 115.0)
  tab = resume(with_refits(refits), phone: (375, 667))
  doing = text_of(tab, ".doing")
  expect not tab.is_disabled("Bank")
  tab.scroll_by(css("html"), 0.0, 2000.0)
  tab.point_at("Undo refit · +{price}", x, 10.0)
  tab.double_click("Undo refit · +{price}")
  expect text_of(tab, "#bowl, .undo") == (if refits == 1 { "4,880" } else { "4,080" })
  expect text_of(tab, ".doing") == doing and not tab.is_visible("Set sail")
}
