import test_tabs { becomes_true, css }
import ../playing { resume, resume_with_skiff_and_brig, sit_down, text_of }
import ../rules/dinners { butter_run }

with test_tabs

test "a haul can be plotted from the list, and its gain sinks once it's been made" {
  tab = sit_down()
  tab.click("Trades")
  expect text_of(tab, "td:nth-child(2)") == "21 | 33 | 35 | 28 | 40 | 28 | 24"

  // The two are 513 apart, which is 69 ticks each way, and each call takes another 13.
  expect tab.texts(css("tbody tr"))[2] == "butter to Breadford 35 17 s"
  tab.click("butter to Breadford")
  expect text_of(tab, ".stop") == "Butterwick | Breadford"
  tab.click("Set sail")
  tab.click("1×")
  expect becomes_true(30s, () => text_of(tab, "#aloft") != "0")
  expect tab.texts(css("td:nth-child(2)"))[2] == "27"
}

test "laps are timed for the selected ship" {
  // The two are 270 apart, which is 36 ticks for a skiff and 39 for a brig.
  (ship, lap) = each(("Peppercorn", "10 s"), ("Caraway", "11 s"))
  tab = resume_with_skiff_and_brig()
  tab.click(ship)
  tab.click("Trades")
  row = text_of(tab, "tbody tr:nth-child(3)")
  expect row.starts_with("butter to Breadford") and row.ends_with(lap)
}

test "while a dish is being passed, a haul's lap and its summary both go by where it will land" {
  (tick, lap, earnings) = each((2199, "10 s", "2,060"), (2212, "17 s", "1,190"))
  tab = resume(butter_run(until: tick))
  tab.click("Trades")
  expect tab.texts(css("tbody tr"))
    .any(row => row.starts_with("butter to Breadford") and row.ends_with(lap))
  tab.click("butter to Breadford")
  expect text_of(tab, "#summary").ends_with("A lap takes {lap}. Earns about {earnings} a minute.")
}
