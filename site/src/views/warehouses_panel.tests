import test_tabs { becomes_true, in_row }
import ../playing { sail, sit_down, text_of }

with test_tabs

test "a warehouse fills while it's stockpiling, and empties once it's open" {
  tab = sit_down()
  tab.click("Warehouses")
  expect text_of(tab, ".site .danger") == "Cleared after the soup"
  tab.click(in_row("Butterwick", "Build · 400"))
  expect text_of(tab, "#bowl") == "300" and tab.is_disabled(in_row("Breadford", "Build · 400"))
  tab.type("Warehouse at Butterwick", "Stockpile salt")
  sail(tab, "Saltcombe", "Butterwick")
  tab.click("2×")
  expect becomes_true(10s, () => text_of(tab, ".contents") == "8 salt (8/120)")
  tab.type("Warehouse at Butterwick", "Open to ships")
  expect becomes_true(15s, () => text_of(tab, ".contents") == "Empty, holds 120")
}
