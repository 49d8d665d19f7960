import test_tabs { css, open_tab, wait }

with test_tabs

test "the clock runs at the chosen pace, and not while it's paused or the tab is hidden" {
  tab = open_tab("/")
  tab.click("Take command")
  tab.set_frame_rate(10)
  tab.click("4×")
  wait(2600ms)
  expect tab.texts(css(".now")) == ["Soup 1:50"]
  tab.click("Pause")
  wait(3s)
  tab.click("1×")
  tab.hide()
  wait(1m)
  tab.show()
  wait(100ms)
  expect tab.texts(css(".now")) == ["Soup 1:50"]
}

test "muting is remembered" {
  tab = open_tab("/")
  tab.click("Take command")
  tab.click("Mute")
  tab.reload()
  tab.click("Take command")
  expect tab.is_visible("Unmute")
}

test "random presses never break the page" {
  set_time_limit(4m)
  tab = open_tab("/")
  tab.set_frame_rate(4)
  tab.run_random_steps(120)
}
