import test_tabs { css, open_tab, wait }

with test_tabs

test "muting is remembered" {
  tab = open_tab("/")
  tab.click("Mute")
  tab.reload()
  tab.click("Unmute")
  expect tab.is_visible("Mute")
}

test "a mine can be won with the sound on, by way of every tune" {
  set_time_limit(2m)
  tab = open_tab("/")
  tab.set_frame_rate(10)
  for strength in [19, 24, 30, 10, 50] {
    tab.type("Strength", "{strength}")
    tab.click("Shove")
    wait(9s)
  }

  expect tab.is_visible("Mute") and tab.count(css(".won")) == 1
}
