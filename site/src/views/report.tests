import test_tabs { css }
import ../playing { open_game, shove }

with test_tabs

test "the report tells what happens at each place" {
  tab = open_game()
  shove(tab, 18)
  expect tab.texts(css(".headline")) == ["Notches 7–18: Sapphire"]
  expect tab.texts(css(".report li"))
    == ["Fork 28 slow way at 26 km/h", "Ore +80 kg slows to 17 km/h", "Fork 17 slow way at 16 km/h"]
}

test "the report follows the dial across a range, and gives nothing away beyond it" {
  tab = open_game()
  shove(tab, 29)
  expect tab.texts(css(".report li")).last() == "Gap 40 drops at 31 km/h"
  tab.type("Strength", "35")
  expect tab.texts(css(".report li")).last() == "Gap 40 drops at 38 km/h"
  tab.click("Stronger")
  expect tab.texts(css(".headline")) == ["Notch 36: not tried yet"]
  expect tab.count(css(".report li")) == 0
  shove(tab, 36)
  expect tab.texts(css(".report li")).last() == "Gap 40 clears it at 40 km/h"
}

test "a stall is reported" {
  tab = open_game()
  shove(tab, 19)
  expect tab.texts(css(".headline")) == ["Notch 19: a stall"]
}
