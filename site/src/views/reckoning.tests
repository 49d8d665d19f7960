import test_tabs { becomes_true, wait }
import ../playing { carry_on_until, dish, resume, sail, sit_down, text_of }
import ../rules/dinners { Plan, dinner }
import ../rules/journal { Journal }

with test_tabs

test "a whole dinner stops at each course, and scores only what reached the bowl" {
  set_time_limit(4m)
  tab = sit_down()
  sail(tab, "Butterwick", "Breadford")
  expect becomes_true(20s, () => tab.is_visible("240 to bank"))
  tab.click("Call all home")
  for headline in ["The fish is served", "The roast is served", "The dessert is served"] {
    carry_on_until(tab, headline)
  }

  carry_on_until(tab, "The coffee is coming")
  expect text_of(tab, ".now") == "Dessert 0:25"
  tab.click("Carry on")
  wait(7s)

  // One load of butter left 840 in the bowl, and the eight crumbs aboard fetch 68 there.
  expect text_of(tab, "#score") == "908 grains in the Sugar Bowl"
  expect text_of(tab, "dialog dd") == "8 crumbs | 0 crumbs | 0 | Peppercorn, 208 | 908"
  expect text_of(tab, "#next-rank") == "Another 4,092 would have made you Napkin Pedlar."

  tab.press("escape")
  tab.click(dish("Tartmouth"))
  expect tab.is_disabled("New route") and not tab.is_visible("Set sail")
  tab.click("See your score")
  tab.click("Another dinner")
  expect text_of(tab, ".now") == "Soup 2:00" and text_of(tab, "#bowl") == "700"
}

// The ship has traded all through the dessert without banking.
fn unbanked_at(tick: Int) -> Journal {
  dinner([(3600, :set_route(0, [:cream, :tart]))], until: tick)
}

test "takings count if the ships are brought in at the last call" {
  tab = resume(unbanked_at(4550))
  tab.click("Bring them in")
  tab.click("4×")
  wait(7s)
  expect text_of(tab, "dialog h2") == "Napkin Pedlar" and text_of(tab, "#aloft") == "0"
}

test "takings that are brought in too late are listed, and don't count" {
  tab = resume(unbanked_at(4799))
  aloft = text_of(tab, "#aloft")
  tab.click("Bring them in")
  tab.click("Carry on")
  wait(1s)

  // The bowl paid 21 to 28 a crumb for the first load of cream, and never got it back.
  expect text_of(tab, "#score") == "504 grains in the Sugar Bowl"
  expect aloft != "0" and text_of(tab, "dialog div:nth-child(3) > dd") == aloft
}

test "cargo that was lost with a warehouse is listed, and doesn't count" {
  plan: Plan = [
    (0, :build_warehouse(:soup)),
    (0, :stockpile(:soup, :soup)),
    (0, :set_route(0, [:soup, :sugar])),
    (100, :recall),
  ]
  tab = resume(dinner(plan, until: 4800))

  // The warehouse cost 400, and its one load of soup cost 10 to 17 a crumb.
  expect text_of(tab, "#score") == "192 grains in the Sugar Bowl"
  expect text_of(tab, "dialog div:nth-child(2) > dd") == "8 crumbs"
}
