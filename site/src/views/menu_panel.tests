import test_tabs
import ../playing { sit_down, text_of }

with test_tabs

test "the menu opens at the next course, and stars what has to be stockpiled" {
  tab = sit_down()
  tab.click("Menu")
  expect text_of(tab, ".menu-card strong") == "Fishguard | Lemonster | Saladbury"
  expect text_of(tab, ".leaving") == "Cleared afterward: Fishguard and Lemonster"
  tab.click("Apricot tart, and cheese")
  expect text_of(tab, ".scarce") == "crumbs 170 ★ | lemon 230 ★ | butter 160 ★"
}

test "goods whose makers are still to come aren't starred" {
  tab = sit_down()
  tab.click("Menu")
  tab.click("Roast chicken and mash")
  expect text_of(tab, ".scarce") == "soup 150 ★"
  tab.click("Cream of tomato soup")
  expect text_of(tab, ".scarce") == ""
}
