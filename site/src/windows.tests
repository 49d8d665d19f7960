// What's on the screen in a desktop's window, from 900×560 up.
import test_tabs { BoundingBox, BrowserTab, css }
import ./layout { expect_on_screen }
import ./playing { dish, pick, resume, text_of }
import ./rules/journal { Journal }

with test_tabs

const eight_towns: List<Text> = [
  "Butterwick", "Saltcombe", "Breadford", "Roastock", "Spudleigh", "Saladbury", "Sugar Bowl",
  "Canterberry",
]

fn table_in(tab: BrowserTab) -> BoundingBox { tab.bounding_box(css("#table")) }
fn is_upright(table: BoundingBox) -> Bool { table.height > table.width }

test "the table stays upright through four picks, a stop's orders and Cancel" {
  set_time_limit(120s)
  tab = resume(Journal { seed: 1, tick: 1 })
  tab.resize(960, each(800, 950))
  expect is_upright(table_in(tab))
  picks = ["Saltcombe", "Soupthampton", "Breadford", "Butterwick"].map(town => dish(town))
  for target in picks + ["Orders at Saltcombe", "Cancel"] {
    tab.click(target)
    expect is_upright(table_in(tab))
  }
}

test "in the smallest window, eight stops leave room for the table, and each can be given orders" {
  set_time_limit(120s)
  tab = resume(Journal { seed: 1, tick: 2400 })
  tab.resize(900, 560)
  before = table_in(tab)
  pick(tab, eight_towns)
  for town in eight_towns.filter(it => it != "Sugar Bowl") {
    tab.click("Orders at {town}")
    tab.type("Unload", "Unload all")
    expect 3.0 * table_in(tab).width >= 2.0 * before.width
    expect_on_screen(tab, [css("#table"), css("#summary"), "Set sail"], (900, 560))
  }

  tab.click("Done")
  tab.click("Set sail")
  expect tab.count(css(".cargo-orders")) == 7 and text_of(tab, ".doing") == "Bound for Butterwick"
}
