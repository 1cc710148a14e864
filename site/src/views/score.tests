import test_tabs { css, wait }
import ../playing { colored_notches, open_game, shove, tally }

with test_tabs

test "a stall counts as a shove, and a replay doesn't" {
  tab = open_game()
  expect tally(tab) == "0 of 3 chambers; 0 shoves, par 4"
  for strength in [24, 24, 20, 19] { shove(tab, strength) }
  expect tally(tab) == "1 of 3 chambers; 2 shoves, par 4" and tab.count(css(".pip.found")) == 1
}

test "visiting every chamber wins, and leads to the next mine" {
  tab = open_game()
  for strength in [24, 30, 3, 50] { shove(tab, strength) }
  expect not tab.is_visible("Next mine")
  for strength in [10, 19] { shove(tab, strength) }
  expect tab.is_visible("Every chamber visited, in 5 shoves!")
  expect tab.attribute(css(".won .stars"), "aria-label") == "2 of 3 stars"
  expect tab.count(css(".won .earned")) == 2

  tab.click("Next mine")
  expect tab.is_visible("2. The Long Drop") and tab.is_focused("Shove")
  expect tally(tab) == "0 of 4 chambers; 0 shoves, par 6" and colored_notches(tab).is_empty()
  tab.reload()
  expect tab.is_visible("2. The Long Drop")
}

test "starting over asks first, and calls off a ride" {
  tab = open_game()
  shove(tab, 24)
  tab.click("Start over")
  tab.click("Cancel")
  expect colored_notches(tab).size == 9

  tab.click("Replay")
  playing.start_over(tab)
  wait(10s)
  expect tally(tab) == "0 of 3 chambers; 0 shoves, par 4" and colored_notches(tab).is_empty()
}

test "three misses in a row bring a hint, which goes once it has worked" {
  tab = open_game()
  for strength in [24, 30, 19] { shove(tab, strength) }
  expect tab.count(css(".hint")) == 0
  shove(tab, 3)
  expect tab.texts(css(".hint"))
    == ["Stuck? For the Ruby, try Empty somewhere from notch 31 to 40."]
  shove(tab, 38)
  expect tab.is_visible("✓ Ruby") and tab.count(css(".hint")) == 0
}
