// What's on the screen of a phone that's held sideways.
import test_tabs { BrowserTab, css }
import ./playing { dish, sit_down }

with test_tabs

// A box is measured from the window's corner, so this fails if the page has had to scroll too.
fn expect_on_screen(tab: BrowserTab, targets: [Text], size: (Int, Int)) {
  for target in targets {
    box = tab.bounding_box(target)
    expect box.x >= 0.0 and box.x + box.width <= F64(size.0)
    expect box.y >= 0.0 and box.y + box.height <= F64(size.1)
  }
}

test "a phone that's held sideways shows every dish, and Set sail beside them" {
  tab = sit_down()
  tab.resize(667, 375)
  towns = ["Sugar Bowl", "Breadford", "Butterwick", "Saltcombe", "Soupthampton"]

  // The cards are drawn on the canvas.
  table = [css("#table")] + towns.map(town => dish(town))
  expect_on_screen(tab, table, (667, 375))
  for town in ["Butterwick", "Breadford"] { tab.click(dish(town)) }
  expect_on_screen(tab, table + [css("header"), "Set sail"], (667, 375))
  expect not table.any(it => tab.bounding_box(it).overlaps(tab.bounding_box("Set sail")))
}
