import test_tabs { becomes_true, css }
import ../playing { sit_down, text_of }

with test_tabs

test "a haul can be plotted from the list, and its gain sinks once it's been made" {
  tab = sit_down()
  tab.click("Trades")
  expect text_of(tab, "td:nth-child(2)") == "21 | 33 | 35 | 28 | 40 | 28 | 24"

  // The two are 513 apart, which is 69 ticks each way, and each call takes another 13.
  expect tab.texts(css("tbody tr"))[2] == "butter to Breadford 35 17 s"
  tab.click("butter to Breadford")
  expect text_of(tab, ".stop") == "Butterwick | Breadford"
  tab.click("Set sail")
  tab.click("1×")
  expect becomes_true(30s, () => text_of(tab, "#aloft") != "0")
  expect tab.texts(css("td:nth-child(2)"))[2] == "27"
}
