// What's on the screen of a phone that's held sideways.
import test_tabs { BrowserTab, css, open_blank_tab }
import ./playing { dish, resume, text_of }
import ./rules/journal { Given, Journal }
import ./rules/menu { Dish }

with test_tabs

// A box is measured from the window's corner, so this fails if the page has had to scroll too.
fn expect_on_screen(tab: BrowserTab, targets: [Text], size: (Int, Int)) {
  for target in targets {
    box = tab.bounding_box(target)
    expect box.x >= 0.0 and box.x + box.width <= F64(size.0)
    expect box.y >= 0.0 and box.y + box.height <= F64(size.1)
  }
}

test "a phone that's held sideways shows every dish, and Set sail beside them" {
  tab = open_blank_tab()
  tab.add_touch_screen()
  tab.resize(667, 375)
  tab.visit("/")
  tab.click("Take command")
  towns = ["Sugar Bowl", "Breadford", "Butterwick", "Saltcombe", "Soupthampton"]

  // The cards are drawn on the canvas.
  table = [css("#table")] + towns.map(town => dish(town))
  expect_on_screen(tab, table, (667, 375))
  for town in ["Butterwick", "Breadford"] { tab.click(dish(town)) }
  expect_on_screen(tab, table + [css("header"), "Set sail"], (667, 375))
  expect not table.any(it => tab.bounding_box(it).overlaps(tab.bounding_box("Set sail")))
}

const sideways = [(667, 375), (844, 390), (932, 430)]

// The table, the time, the score and all of the helm show at once, and none covers another.
fn expect_all_in_view(tab: BrowserTab, size: (Int, Int)) {
  parts = ["#table", ".now", "#bowl", ".helm"].map(part => css(part))
  expect_on_screen(tab, parts, size)
  boxes = parts.map(part => tab.bounding_box(part))
  for i, box in boxes { expect not boxes[..i].any(other => other.overlaps(box)) }
  expect boxes[0].width >= 420.0 and not tab.overflows_horizontally(css("html"))

  // Nothing in the helm spills out of it, or runs under its buttons.
  (helm, words) = (boxes[3], tab.bounding_box(css(".words p")))
  for box in tab.bounding_boxes(css(".helm > button")) {
    expect box.y >= words.y + words.height and box.y + box.height <= helm.y + helm.height
  }
}

test "sideways, the longest advice shows with the table, the time and the score" {
  set_time_limit(120s)
  (tick, headline) = each(
    (2401, "Roastock is begging for soup"),
    (3300, "Butterwick is about to be cleared"),
    (4550, "The coffee is coming"),
  )
  orders = [
    Given { tick: 0, order: :build_warehouse(:butter) },
    Given { tick: 0, order: :stockpile(:butter, :soup) },
    Given { tick: 0, order: :set_route(0, [:soup, :butter]) },
  ]
  tab = resume(Journal { seed: 1, tick, orders })
  expect text_of(tab, "#headline") == headline and tab.count(css(".helm > button")) == 2
  for size in sideways {
    tab.resize(size.0, size.1)
    expect_all_in_view(tab, size)
  }
}

test "sideways, so do the summary and Set sail, up to the longest route" {
  set_time_limit(120s)
  size = sideways[each(0..sideways.size)]
  tab = resume(Journal { seed: 1, tick: 2400 })
  tab.resize(size.0, size.1)
  for stop in [Dish.butter, :salt, :bread, :roast, :potatoes, :salad, :sugar, :berries] {
    tab.click(dish(stop.town))
    expect_all_in_view(tab, size)
  }

  tab.click("Set sail")
  expect text_of(tab, ".doing") == "Bound for Butterwick"
}
