import test_tabs { wait }
import ./playing { colored_notches, open_game }

with test_tabs

test "the keys set the dial and the ballast, and shove" {
  tab = open_game()
  for key in ["right", "right", "left", "2", "s"] { tab.press(key) }
  wait(10s)
  expect tab.value("Strength") == "25" and colored_notches(tab) == playing.notches(19, 27)
}

test "an arrow moves just one notch while the slider has the focus" {
  tab = open_game()
  tab.press_in("Strength", "right")
  expect tab.value("Strength") == "25"
}

test "the keys do nothing behind the help" {
  tab = open_game()
  tab.click("Help")
  expect tab.is_visible("Shove, or skip the ride")
  for key in ["right", "s", "escape"] { tab.press(key) }
  expect tab.value("Strength") == "24" and tab.is_visible("Shove")
}
