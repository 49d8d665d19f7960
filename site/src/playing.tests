// Steps that the page tests share.
import json
import test_tabs { BrowserTab, TestColor, css, open_blank_tab, open_tab, wait }
import ./rules/journal { Given, Journal }

pub fn sit_down() -> BrowserTab {
  tab = open_tab("/")
  tab.set_frame_rate(4)
  tab.click("Take command")
  tab
}

pub fn resume(saved: Journal) -> BrowserTab {
  tab = open_blank_tab()
  tab.store(:local, "dinner", json.encode(saved))
  tab.visit("/")
  tab.set_frame_rate(4)
  tab
}

// Peppercorn is a skiff that's laden, and Caraway is an empty brig.
pub fn resume_with_two_ships() -> BrowserTab {
  orders = [
    Given { tick: 0, order: :set_route(0, [:salt, :soup, :bread, :sugar]) },
    Given { tick: 1050, order: :buy_ship },
    Given { tick: 1050, order: :refit(1) },
  ]
  tab = resume(Journal { seed: 1, tick: 1050, orders })
  expect text_of(tab, ".contents") == "3 crumbs 5 soup (8/8) | Empty, holds 16"
  tab
}

// Plays at full speed until the dinner stops by itself.
pub fn carry_on_until(tab: BrowserTab, headline: Str) {
  tab.click("4×")
  wait(31s)
  expect text_of(tab, "#headline") == headline
}

pub fn dish(town: Str) -> Text { css(`.dish[aria-label="` + town + `"]`) }

pub fn text_of(tab: BrowserTab, selector: Str) -> Text { tab.texts(css(selector)).join(" | ") }

pub fn sail(tab: BrowserTab, from: Str, to: Str) {
  tab.drag(dish(from), dish(to))
  tab.click("Set sail")
}

pub fn pick(tab: BrowserTab, towns: [Str]) {
  for town in towns { tab.click(dish(town)) }
}

pub fn load_up_to(tab: BrowserTab, town: Str, count: Int) {
  tab.click("Orders at {town}")
  tab.type("Load", "Load up to")
  tab.type("How many", "{count}")
}

// The middle of a dish, in pixels from the canvas's corner.
pub fn center_of(tab: BrowserTab, town: Str) -> (F64, F64) {
  (box, canvas) = (tab.bounding_box(dish(town)), tab.bounding_box(css("#table")))
  (box.x + box.width / 2.0 - canvas.x, box.y + box.height / 2.0 - canvas.y)
}

pub fn color_at(tab: BrowserTab, pixel: (F64, F64)) -> TestColor {
  tab.color_at(css("#table"), pixel.0, pixel.1)
}
