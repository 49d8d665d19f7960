// The button that undoes a refit.
import test_tabs { BrowserTab, css, in_row, wait }
import ./playing { resume, text_of }
import ./rules/dinners { Plan, butter_run, dinner, told }
import ./rules/journal { Journal }

with test_tabs

const undo = "Undo refit · +800"

// From 95.1 s, both ships are home and the bowl holds 4,656.
fn both_home(plan: Plan = [], until: Int = 0) -> Journal {
  opening: Plan = [
    (0, :set_route(0, [:salt, :soup])),
    (0, :buy_ship),
    (0, :set_route(1, [:butter, :bread])),
    (900, :recall),
  ]
  dinner(opening + plan, until: until)
}

fn play_for(tab: BrowserTab, time: Duration) {
  tab.click("Carry on")
  wait(time)
  tab.click("Pause")
}

test "a refit is offered back, and then the button goes" {
  tab = resume(butter_run(until: 170))
  expect text_of(tab, "#bowl, .undo") == "840"
  tab.click("Refit · 800")
  expect text_of(tab, "#bowl, .contents, .undo") == "40 | 8 crumbs (8/16) | {undo}"
  tab.click(undo)
  expect text_of(tab, "#bowl, .contents, .undo") == "840 | 8 crumbs (8/8)"
}

test "a refund isn't takings" {
  tab = resume(butter_run([(310, :refit(0))], until: 330))
  tab.click(undo)
  expect text_of(tab, "#bowl, .strongbox, .earnings")
    == "840 | 336 to bank | Made 476 in the last minute"
}

test "the offer outlasts a pause and a reload, but not 20 seconds of the dinner" {
  tab = resume(butter_run([(170, :recall), (200, :refit(0))], until: 300))
  wait(1m)
  expect tab.is_visible(undo)
  tab.reload()
  play_for(tab, 9s)
  expect tab.is_visible(undo)
  play_for(tab, 2s)
  expect text_of(tab, "#bowl, .undo") == "40"
}

test "the button is there at 19.9 seconds, and gone at 20" {
  tick = each(399, 400)
  tab = resume(butter_run([(170, :recall), (200, :refit(0))], until: tick))
  expect tab.is_visible(undo) == (tick == 399)
  if tick == 399 { tab.click(undo) }
  expect text_of(tab, "#bowl, .doing") == (if tick == 399 { "840 | Home" } else { "40 | Home" })
}

test "an undo survives a reload, and the ship can be refitted again" {
  tab = resume(butter_run([(170, :recall), (200, :refit(0))], until: 300))
  tab.click(undo)
  tab.reload()
  expect text_of(tab, "#bowl, .contents, .undo") == "840 | 8 crumbs (8/8)"
  tab.click("Refit · 800")
  tab.reload()
  expect text_of(tab, "#bowl, .undo") == "40 | {undo}"
}

test "a double click refits once, or undoes once" {
  tab = resume(both_home(until: 960))
  expect text_of(tab, "#bowl") == "4,656"
  tab.double_click(in_row("Peppercorn", "Refit · 800"))
  expect text_of(tab, "#bowl, .selected .contents") == "3,856 | 8 salt (8/16)"
  play_for(tab, 1s)
  tab.click("Refit · 2,000")
  expect text_of(tab, "#bowl") == "1,856"
  play_for(tab, 1s)
  tab.double_click("Undo refit · +2,000")
  expect text_of(tab, "#bowl, .contents, .undo") == "3,856 | 8 salt (8/16) | 8 butter (8/8)"
}

test "each ship has its own offer, whichever is selected" {
  tab = resume(both_home([(960, :refit(0)), (1060, :refit(1))], until: 1160))
  expect text_of(tab, "#bowl, .name, .undo") == "3,056 | Peppercorn | Caraway | {undo}"
  tab.click(undo)
  expect text_of(tab, "#bowl, .selected .name, .contents")
    == "3,856 | Peppercorn | 8 salt (8/16) | 8 butter (8/8)"
}

test "while the cargo wouldn't fit, the button is dimmed and the card says why" {
  tab = resume(butter_run([(310, :refit(0))], until: 400))
  expect tab.is_disabled(undo)
  tab.press_in(undo, "enter")
  expect text_of(tab, "#bowl, .contents, .undo small")
    == "308 | 16 butter (16/16) | Too much cargo for the old hold of 8"
}

test "the keyboard can undo a refit, and pressing again buys nothing" {
  key = each("enter", "space")
  tab = resume(butter_run(until: 170))
  tab.press_in("Refit · 800", key)
  tab.press("tab")
  expect tab.is_focused(undo)
  for _ in 0..2 { tab.press(key) }
  expect text_of(tab, "#bowl, .undo") == "840" and tab.is_focused(css(".ship"))
}

test "the first mate points out an undo, and leaves the button to the ship's card" {
  orders = told(:salt, load: :up_to(4, :salt))
  plan: Plan = [(0, :set_route(0, [:salt, :butter, :sugar])), (0, :set_cargo(0, orders))]
  tab = resume(dinner(plan, until: 159))
  tab.click("Refit · 800")
  expect text_of(tab, "#bowl, #headline, .words p, .helm button")
    == "0 | The Sugar Bowl is all but empty | "
      + "Captains buy on its credit. Undoing Peppercorn's refit would return 800. | Carry on"
  tab.click(undo)
  expect text_of(tab, "#bowl, #headline") == "800 | You can afford another ship"
}
