import test_tabs { css, in_row, wait }
import ../playing { center_of, color_at, dish, resume, sail, sit_down, text_of }
import ../rules/dinners { two_banking_ships }

with test_tabs

test "the soup is cleared from the table, from a route and from under a warehouse" {
  tab = sit_down()
  tab.click("Warehouses")
  tab.click(in_row("Soupthampton", "Build · 400"))
  first_place = center_of(tab, "Soupthampton")
  tab.click("4×")
  wait(28250ms)
  last_place = center_of(tab, "Soupthampton")
  expect last_place != first_place and color_at(tab, last_place).a == 255
  sail(tab, "Soupthampton", "Breadford")
  wait(1250ms)
  expect tab.count(dish("Soupthampton")) == 0 and color_at(tab, last_place).a == 0
  expect text_of(tab, ".site strong") == "Breadford | Butterwick | Saltcombe"
  tab.click("Fleet")
  expect text_of(tab, ".route") == "Breadford" and text_of(tab, ".doing") == "Needs a route"
  tab.click("Log")
  expect text_of(tab, ".entry:nth-child(-n+3)")
    == [
      "Year 8 Peppercorn finds only cloth where its port was, and diverts to Sugar Bowl.",
      "Year 8 Your warehouse at Soupthampton is lost, with 0 crumbs of cargo.",
      "Year 8 Soupthampton is taken into the sky. You never brought it a crumb.",
    ].join(" | ")
}

test "the Log tells of clearings, passes and cravings, newest first" {
  tab = resume(two_banking_ships(until: 1150))
  tab.click("Log")
  entries = tab.texts(css(".entry"))
  expect entries.size == 10
  expect entries[0]
    == "Year 8 Soupthampton is taken into the sky. You had brought it 40 crumbs of cargo."
  expect entries[1] == "Year 7 The Colonel sends for Soupthampton. Every chart is redrawn."
  expect entries[4] == "Year 4 Little Pip thunders for soup, and Saltcombe bids it up."
}
