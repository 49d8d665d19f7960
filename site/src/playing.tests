// Steps that the page tests share. The dinners that they resume are made by rules/dinners.tests.
import json
import test_tabs { BrowserTab, TestColor, css, open_blank_tab, open_tab, wait }
import ./rules/dinners { Plan, dinner, paying_route }
import ./rules/journal { Journal }

// Opens the page as a newcomer, and closes the help.
pub fn sit_down() -> BrowserTab {
  tab = open_tab("/")
  tab.set_frame_rate(4)
  tab.click("Take command")
  tab
}

// Opens the page on a saved dinner, which starts paused. `phone` is the size of a touch screen.
pub fn resume(saved: Journal, phone: (Int, Int)? = none) -> BrowserTab {
  tab = open_blank_tab()
  if phone is some((width, height)) {
    tab.add_touch_screen()
    tab.resize(width, height)
  }

  tab.store(:local, "dinner", json.encode(saved))
  tab.visit("/")
  tab.set_frame_rate(4)
  tab
}

// Peppercorn is a skiff that's laden, and Caraway is an empty brig.
pub fn resume_with_skiff_and_brig() -> BrowserTab {
  plan: Plan = [(0, :set_route(0, paying_route)), (1050, :buy_ship), (1050, :refit(1))]
  tab = resume(dinner(plan, until: 1050))
  expect text_of(tab, ".contents") == "3 crumbs 5 soup (8/8) | Empty, holds 16"
  tab
}

// Plays at full speed until the dinner stops by itself.
pub fn carry_on_until(tab: BrowserTab, headline: Str) {
  tab.click("4×")
  wait(31s)
  expect text_of(tab, "#headline") == headline
}

pub fn dish(town: Str) -> Text { css(`.dish[aria-label="` + town + `"]`) }

pub fn text_of(tab: BrowserTab, selector: Str) -> Text { tab.texts(css(selector)).join(" | ") }

pub fn sail(tab: BrowserTab, from: Str, to: Str) {
  tab.drag(dish(from), dish(to))
  tab.click("Set sail")
}

pub fn pick(tab: BrowserTab, towns: [Str]) {
  for town in towns { tab.click(dish(town)) }
}

// The browser may drop a tap that comes in the same instant as another.
pub fn tap_in_turn(tab: BrowserTab, targets: [Str]) {
  for target in targets {
    tab.tap(target)
    wait(500ms)
  }
}

pub fn load_up_to(tab: BrowserTab, town: Str, count: Int) {
  tab.click("Orders at {town}")
  tab.type("Load", "Load up to")
  tab.type("How many", "{count}")
}

// The middle of a dish, in pixels from the canvas's corner.
pub fn center_of(tab: BrowserTab, town: Str) -> (F64, F64) {
  (box, canvas) = (tab.bounding_box(dish(town)), tab.bounding_box(css("#table")))
  (box.x + box.width / 2.0 - canvas.x, box.y + box.height / 2.0 - canvas.y)
}

pub fn color_at(tab: BrowserTab, pixel: (F64, F64)) -> TestColor {
  tab.color_at(css("#table"), pixel.0, pixel.1)
}

// A box is measured from the window's corner, so this fails if the page has had to scroll too.
pub fn expect_on_screen(tab: BrowserTab, targets: [Text], size: (Int, Int)) {
  for target in targets {
    box = tab.bounding_box(target)
    expect box.x >= 0.0 and box.x + box.width <= F64(size.0)
    expect box.y >= 0.0 and box.y + box.height <= F64(size.1)
  }
}
