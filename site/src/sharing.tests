// A wild mine's first score, and how it's shared.
import test_tabs { BrowserTab, css, wait }
import ./playing { load, make, open_game, start_over, way_to_finish, wild }

with test_tabs

fn scores(tab: BrowserTab) -> List<Text> { tab.texts(css(".notice .scores")) }

test "a first score counts the shoves that were wiped, and then never changes" {
  set_time_limit(2m)
  tab = open_game(address: "/?mine=S-1")
  five = way_to_finish(wild("S-1"), 5)
  make(tab, five[..3] + [five[0]])
  start_over(tab)
  tab.reload()
  make(tab, five[..4])

  load(tab, five[4].ballast)
  tab.type("Strength", "{five[4].strength}")
  tab.click("Shove")
  while tab.is_visible("Skip") {
    expect scores(tab).is_empty()
    wait(500ms)
  }

  both: List<Text> = ["Best: ★★★ 5 shoves, first score 8"]
  expect scores(tab) == both and tab.count(css(".scores .earned")) == 3
  start_over(tab)
  expect scores(tab) == both
  make(tab, way_to_finish(wild("S-1"), 6))
  expect tab.is_visible("Every chamber visited, in 6 shoves!") and scores(tab) == both
}

test "a first score isn't shown while it's also the best" {
  tab = open_game(address: "/?mine=S-1")
  make(tab, way_to_finish(wild("S-1"), 6))
  expect scores(tab) == ["Best: ★★★ 6 shoves"]
  start_over(tab)
  make(tab, way_to_finish(wild("S-1"), 5))
  expect scores(tab) == ["Best: ★★★ 5 shoves, first score 6"]
}
