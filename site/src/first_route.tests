// The example in README.md, step by step. If a figure changes here, change it there too.
import test_tabs { BrowserTab, becomes_true }
import ./playing { dish, sit_down, text_of }

with test_tabs

// Waits for the ship's card to say this, and returns the clock, the bowl, the cargo and the
// takings.
fn figures_once(tab: BrowserTab, doing: Str) -> Text {
  expect becomes_true(10s, () => text_of(tab, ".doing") == doing)
  text_of(tab, ".now, #bowl, .contents, .strongbox")
}

test "the first route in the README runs as it's shown" {
  set_time_limit(120s)
  tab = sit_down()
  expect text_of(tab, "#bowl, .name, .contents") == "700 | Peppercorn | Empty, holds 8"
  tab.drag(dish("Butterwick"), dish("Breadford"))
  tab.click(dish("Sugar Bowl"))
  expect text_of(tab, "#summary")
    == "Hauls butter to Breadford and crumbs to Butterwick. A lap takes 18 s, and banks the takings. "
      + "Earns about 1,130 a minute."
  tab.click("Set sail")
  expect figures_once(tab, "At Butterwick") == "Soup 1:57 | 600 | 8 butter (8/8) | 0 to bank"
  expect figures_once(tab, "At Breadford") == "Soup 1:49 | 600 | 8 crumbs (8/8) | 240 to bank"
  expect figures_once(tab, "At Sugar Bowl") == "Soup 1:44 | 840 | 8 crumbs (8/8) | 0 to bank"
  expect tab.is_enabled("Buy a ship · 500") and tab.is_enabled("Refit · 800")
}
