// Where "Next mine" leads, and when the ending shows in its place.
import json
import test_tabs { BrowserTab, css }
import ./levels { Level }
import ./playing { enter, open_game, shove }
import ./progress { Progress }

with test_tabs

const ending = "That's all 12 mines. The mountain is yours."

fn with_wins_in(levels: [Level]) -> Progress {
  var saved = Progress()
  for level in levels {
    for gem in level.mine().gems { saved.record(level, gem.launch) }
  }

  saved
}

fn open_with(saved: Progress) -> BrowserTab {
  tab = open_game()
  tab.store(:local, "progress", json.encode(saved))
  tab
}

test "Next mine skips finished mines, even one that was started over" {
  var saved = with_wins_in([:long_drop, :pay_dirt])
  saved.start_over(:pay_dirt)
  tab = open_with(saved)
  for strength in [10, 24, 50] { shove(tab, strength) }
  tab.click("Next mine")
  expect tab.texts(css(".level")) == ["4. Dead Weight"]
}

test "the ending shows when First Shift is finished last, and then in any complete mine" {
  tab = open_with(with_wins_in(Level.all[2..]))
  enter(tab, :long_drop)
  for strength in [1, 10, 22, 42] { shove(tab, strength) }
  expect not tab.is_visible(ending)
  tab.click("Next mine")
  expect tab.texts(css(".level")) == ["1. First Shift"]

  for strength in [10, 24, 50] { shove(tab, strength) }
  expect tab.is_visible(ending) and not tab.is_visible("Next mine")
  enter(tab, :long_drop)
  expect tab.is_visible(ending) and not tab.is_visible("Next mine")
}
