import test_tabs { css, wait }
import ../playing { sail, sit_down, text_of }

with test_tabs

test "the dinner waits while the help is open" {
  tab = sit_down()
  tab.click("4×")
  tab.click("How to play")
  wait(3s)
  tab.press("escape")
  expect text_of(tab, ".now") == "Soup 2:00"
}

test "starting over asks first, and forgets a route that was half plotted for a second ship" {
  tab = sit_down()
  sail(tab, "Butterwick", "Breadford")
  wait(1s)
  tab.click("Buy a ship · 500")
  tab.click("How to play")
  tab.click("Start over")
  tab.click(css("dialog button", text: "Cancel"))
  tab.click("Back to the table")
  expect text_of(tab, "#bowl") == "200" and tab.is_visible("Route for Caraway")
  tab.click("How to play")
  tab.click("Start over")
  tab.click("Abandon it")
  expect text_of(tab, "#bowl") == "700" and text_of(tab, ".name") == "Peppercorn"
  expect text_of(tab, "#headline") == "Drag from Butterwick to Breadford"
}

test "the help explains each cargo order, on a phone too" {
  tab = sit_down()
  tab.resize(375, 667)
  tab.click("How to play")
  tab.click("Cargo orders and earnings")
  expect text_of(tab, ".cargo-help strong")
    == "Load up to | Load nothing | Unload all | Unload nothing"
  tab.click("Take command")
}
