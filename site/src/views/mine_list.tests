import test_tabs { BrowserTab, css, wait }
import ../playing { colored_notches, enter, heading, listed, open_game, shove, type_code, wild }

with test_tabs

test "the list keeps a mine's best score, through better and worse tries" {
  set_time_limit(2m)
  tab = open_game()
  tries: List<(List<Int>, Int)> = [
    ([19, 10, 24, 50], 4),
    ([10, 24, 50], 3),
    ([1, 19, 10, 24, 50], 3),
  ]
  for (strengths, best) in tries {
    for strength in strengths { shove(tab, strength) }
    playing.start_over(tab)
    expect heading(tab) == "1. First Shift"
    expect listed(tab, :standings)[..2] == ["★★★ {best} shoves", "4 chambers"]
  }
}

test "leaving during a ride records it in the mine where it began" {
  tab = open_game()
  tab.click("Shove")
  enter(tab, :mother_lode)
  wait(10s)
  expect colored_notches(tab).is_empty() and tab.count(css(".chamber")) == 10
  tab.click("12. The Mother Lode")
  expect tab.count(css(".mine .lit")) == 1 and tab.count(css(".mine-first_shift .lit")) == 1
  tab.click(css(".mine-first_shift"))
  expect colored_notches(tab) == playing.notches(20, 28)
}

test "a mine's stars go by its own par" {
  tab = open_game()
  for strength in [1, 19, 10, 24, 50] { shove(tab, strength) }
  tab.click("Next mine")
  tab.click("2. The Long Drop")
  expect tab.count(css(".mine-first_shift .earned")) == 2
}

test "finishing the last mine early leads back to an unfinished one" {
  set_time_limit(2m)
  tab = open_game()
  enter(tab, :mother_lode)
  playing.win(tab, :mother_lode)
  tab.click("Next mine")
  expect tab.is_visible("1. First Shift")
}

fn small_mines(newest: Int, oldest: Int) -> List<Text> {
  List.filled_by(newest - oldest + 1, i => "S-{newest - i}")
}

test "the list has the ten wild mines last shoved in, newest first" {
  set_time_limit(2m)
  tab = open_game()
  expect listed(tab, :wild_names).is_empty()
  for number in 1..=11 {
    type_code(tab, "S-{number}")
    shove(tab, 30)
  }

  // A shove in one of the twelve takes no place in it.
  enter(tab, :first_shift)
  shove(tab, 30)
  type_code(tab, "S-12")
  expect listed(tab, :wild_names) == small_mines(11, 2)

  type_code(tab, "S-1")
  expect tab.is_visible("1 shove") and tab.is_visible("Replay")
  shove(tab, 30)
  expect listed(tab, :wild_names) == small_mines(11, 2)
  playing.load(tab, :iron)
  shove(tab, 30)
  tab.reload()
  expect listed(tab, :wild_names) == small_mines(1, 1) + small_mines(11, 3)

  // Starting over neither moves a mine nor takes it off the list.
  tab.click(css(".level"))
  tab.click(css(".recent .mine", showing: "S-5"))
  playing.start_over(tab)
  expect heading(tab) == "S-5"
    and listed(tab, :wild_names) == small_mines(1, 1) + small_mines(11, 3)

  tab.click(css(".level"))
  tab.click("New mine, size S, 5 chambers")
  expect heading(tab).starts_with("S-") and not small_mines(11, 1).has(heading(tab))
}

test "a listed wild mine shows its progress, but not a ride's before that's over" {
  set_time_limit(2m)
  tab = open_game(address: "/?mine=S-1")
  five = playing.way_to_finish(wild("S-1"), 5)
  playing.make(tab, five[..1])
  expect listed(tab, :wild_standings) == ["1 of 5 chambers, 1 shove"]
  playing.start_over(tab)
  expect listed(tab, :wild_standings) == ["0 of 5 chambers, 0 shoves"]

  playing.make(tab, five[..4])
  playing.load(tab, five[4].ballast)
  tab.type("Strength", "{five[4].strength}")
  tab.click("Shove")
  expect listed(tab, :wild_standings) == ["4 of 5 chambers, 4 shoves"]
  wait(15s)
  expect listed(tab, :wild_standings) == ["★★★ 5 shoves, first score 6"]
}
