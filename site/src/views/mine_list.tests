import test_tabs { css, wait }
import ../playing { colored_notches, enter, open_game, shove }

with test_tabs

test "the list keeps a mine's best score, through better and worse tries" {
  tab = open_game()
  tries: List<(List<Int>, Int)> = [
    ([19, 10, 24, 50], 4),
    ([10, 24, 50], 3),
    ([1, 19, 10, 24, 50], 3),
  ]
  for (strengths, best) in tries {
    for strength in strengths { shove(tab, strength) }
    tab.click("Start over")
    tab.click("Wipe the dial")
    tab.click("1. First Shift")
    expect tab.texts(css(".mine small"))[..2] == ["★★★ {best} shoves", "4 chambers"]
    tab.click("Close")
  }
}

test "leaving during a ride records it in the mine where it began" {
  tab = open_game()
  tab.click("Shove")
  enter(tab, :mother_lode)
  wait(10s)
  expect colored_notches(tab).is_empty() and tab.count(css(".chamber")) == 10
  tab.click("12. The Mother Lode")
  expect tab.count(css(".mine .lit")) == 1 and tab.count(css(".mine-first_shift .lit")) == 1
  tab.click(css(".mine-first_shift"))
  expect colored_notches(tab) == playing.notches(20, 28)
}

test "a mine's stars go by its own par" {
  tab = open_game()
  for strength in [1, 19, 10, 24, 50] { shove(tab, strength) }
  tab.click("Next mine")
  tab.click("2. The Long Drop")
  expect tab.count(css(".mine-first_shift .earned")) == 2
}

test "finishing the last mine early leads back to an unfinished one" {
  tab = open_game()
  enter(tab, :mother_lode)
  playing.win(tab, :mother_lode)
  tab.click("Next mine")
  expect tab.is_visible("1. First Shift")
}
