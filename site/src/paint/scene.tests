import test_tabs { TestColor, css, wait }
import ../playing { center_of, color_at, resume }
import ../rules/dinners { Plan, dinner }
import ../rules/journal { Journal }

with test_tabs

// A row of pixels at Soupthampton, this far below its middle in the table's units.
fn row_under_soup(saved: Journal, drop: F64) -> List<TestColor> {
  tab = resume(saved)
  wait(250ms)
  (x, y) = center_of(tab, "Soupthampton")
  scale = tab.bounding_box(css("#table")).width / 1200.0
  row = List.filled_by(8, i => color_at(tab, (x + 6.0 * F64(i) * scale, y + drop * scale)))
  tab.close()
  row
}

test "a ship passes under a price card and a tag, which look just as they would without it" {
  (tick, drop) = each((996, 54.0), (990, 100.0))
  plan: Plan = [(900, :set_route(0, [:salt, :soup]))]
  expect row_under_soup(dinner(plan, until: tick), drop)
    == row_under_soup(dinner(until: tick), drop)
}
