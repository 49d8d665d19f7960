import test_tabs { css, in_row, wait }
import ../playing { dish, load_up_to, pick, resume, sit_down, text_of }
import ../rules/dinners { dinner }

with test_tabs

test "a stop's orders start as the captain's choice, and the summary follows each edit" {
  tab = sit_down()
  pick(tab, ["Butterwick", "Breadford", "Soupthampton", "Saltcombe"])
  expect text_of(tab, "#summary").ends_with("Earns about 680 a minute.")
  for town in ["Butterwick", "Saltcombe"] {
    tab.click("Orders at {town}")
    expect [tab.value("Load"), tab.value("Unload")] == ["captains_choice", "captains_choice"]
    tab.type("Unload", "Unload all")
  }

  expect text_of(tab, ".told") == "Unload all | Unload all"
  expect text_of(tab, "#summary").ends_with("Earns about 1,320 a minute.")
  tab.type("Unload", "Captain's choice")
  expect text_of(tab, ".told") == "Unload all"
}

test "orders move with their stop, and the ship sails under them" {
  tab = sit_down()
  pick(tab, ["Breadford", "Soupthampton"])
  load_up_to(tab, "Breadford", 2)
  load_up_to(tab, "Soupthampton", 3)
  tab.press_in("Move Soupthampton", "space")
  for key in ["left", "space"] { tab.press(key) }
  expect text_of(tab, ".stop, .told")
    == "Soupthampton | Load up to 3 soup | Breadford | Load up to 2 crumbs"
  tab.click("Set sail")
  tab.click("4×")
  wait(2s)
  expect text_of(tab, ".contents") == "3 soup (3/8)"
  tab.reload()
  tab.click("4×")
  wait(2250ms)
  expect text_of(tab, ".contents") == "2 crumbs (2/8)"
}

test "orders go when their stop is removed, and a new route starts with none" {
  tab = sit_down()
  pick(tab, ["Butterwick", "Breadford"])
  load_up_to(tab, "Butterwick", 2)
  load_up_to(tab, "Breadford", 3)
  pick(tab, ["Breadford", "Breadford"])
  expect text_of(tab, ".told") == "Load up to 2 butter" and not tab.is_visible("Unload")
  tab.click(each("Cancel", "Set sail", "New route"))
  pick(tab, ["Butterwick", "Breadford"])
  expect text_of(tab, ".stop, .told") == "Butterwick | Breadford"
}

test "the bowl takes no orders, and a plate offers its own good, or any once it has a warehouse" {
  tab = resume(dinner(until: 3600))
  pick(tab, ["Sugar Bowl", "Tartmouth", "Creamona"])
  expect not tab.is_visible("Orders at Sugar Bowl")
  load_up_to(tab, "Creamona", 30)
  expect tab.count(css(".quota option")) == 30 and not tab.is_visible("Which good")
  tab.click("Orders at Tartmouth")
  expect tab.count(css("#load option")) == 2
  tab.click("Warehouses")
  tab.click(in_row("Tartmouth", "Build · 400"))
  tab.type("Load", "Load up to")
  tab.type("Which good", "lemon")
  expect text_of(tab, ".told") == "Load up to 8 lemon | Load up to 30 cream"
}

test "orders can be set from the keyboard, and a letter in a list is no shortcut" {
  tab = sit_down()
  for town in ["Butterwick", "Breadford"] { tab.press_in(dish(town), "enter") }
  tab.focus("Move Butterwick")
  for key in ["tab", "enter", "tab", "down", "tab", "up", "r", "tab", "down", "down"] {
    tab.press(key)
  }

  expect text_of(tab, ".told") == "Load up to 7 butter · Unload nothing"
}
