// Where "Next mine" leads, and when the ending shows in its place.
import json
import random
import test_tabs { css }
import ./levels { Level }
import ./playing { enter, heading, open_game, open_with_save, shove, wild, with_wins_in }
import ./rules/cart { Launch }

with test_tabs

const ending = "That's all 12 mines. The mountain is yours."

test "Next mine skips finished mines, even one that was started over" {
  var saved = with_wins_in([:long_drop, :pay_dirt])
  saved.start_over(:level(:pay_dirt))
  tab = open_with_save(json.encode(saved))
  for strength in [10, 24, 50] { shove(tab, strength) }
  tab.click("Next mine")
  expect heading(tab) == "4. Dead Weight"
}

test "the ending shows when First Shift is finished last, and then in any complete mine" {
  tab = open_with_save(json.encode(with_wins_in(Level.all[2..])))
  enter(tab, :long_drop)
  for strength in [1, 10, 22, 42] { shove(tab, strength) }
  expect not tab.is_visible(ending)
  tab.click("Next mine")
  expect heading(tab) == "1. First Shift"

  for strength in [10, 24, 50] { shove(tab, strength) }
  expect tab.is_visible(ending) and not tab.is_visible("Next mine")
  enter(tab, :long_drop)
  expect tab.is_visible(ending) and not tab.is_visible("Next mine")
}

test "whichever mines are finished, Next mine leads to the nearest one ahead that isn't" {
  set_time_limit(2m)
  here = each(0..Level.all.size)
  ahead = Level.all[here + 1..] + Level.all[..here]
  var rng = random.new(here)
  tab = open_game()
  for count in [0, 1, 2, 6] {
    var unfinished = copy ahead
    while unfinished.size > count { _ = unfinished.remove(rng.below(unfinished.size)) }

    // An unfinished mine may have shoves, and a finished one may have none.
    var saved = with_wins_in(Level.all.filter(level => not unfinished.has(level)))
    for level in unfinished {
      saved.record(:level(level), Launch { strength: 24, ballast: :empty })
    }

    for level in ahead {
      if rng.below(2) == 0 { saved.start_over(:level(level)) }
    }

    tab.store(:local, "progress", json.encode(saved))
    enter(tab, Level.all[here])

    expect tab.is_visible(ending) == (count == 0) and tab.is_visible("Next mine") == (count > 0)
    nearest = unfinished.first() else continue
    tab.click("Next mine")
    expect heading(tab) == "{nearest.number()}. {nearest.title}"
  }
}

test "during a ride, Next mine skips a mine that another tab has just finished" {
  tab = open_with_save(json.encode(with_wins_in([:first_shift])))
  tab.click(css("#shove"))
  tab.store(:local, "progress", json.encode(with_wins_in([:first_shift, :long_drop])))
  expect tab.is_visible("Skip")
  tab.click("Next mine")
  expect heading(tab) == "3. Pay Dirt"
}

test "a wild mine leads to another, and the ending counts only the twelve and offers today's" {
  set_time_limit(2m)
  var saved = with_wins_in(Level.all[1..])
  saved.record(wild("M-8"), Launch { strength: 30, ballast: :empty })
  tab = open_with_save(json.encode(saved), address: "/?mine=S-1")
  expect not tab.is_visible("Another mine")
  playing.make(tab, playing.way_to_finish(wild("S-1"), 5))
  expect not tab.is_visible(ending) and not tab.is_visible("Next mine")
  tab.click("Another mine")
  expect heading(tab).starts_with("S-") and tab.is_visible("0 shoves") and tab.is_focused("Shove")

  enter(tab, :first_shift)
  for strength in [10, 24, 50] { shove(tab, strength) }
  expect tab.is_visible(ending) and not tab.is_visible("Another mine")

  // A test's clock starts at 09:00 on 1 March 2027.
  expect tab.is_visible("Today's mine: M-60")
  playing.type_code(tab, "S-1")
  expect tab.is_visible("Another mine") and not tab.is_visible(ending)
  enter(tab, :first_shift)
  tab.click("Today's mine: M-60")
  expect heading(tab) == "M-60" and tab.is_focused("Shove")
}
