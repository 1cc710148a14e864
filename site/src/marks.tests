// The marks by which the dial can be read without color.
import test_tabs { BrowserTab, css, wait }
import ./levels { Level }
import ./playing { dividers_on, load, shove }

with test_tabs

fn open_after(level: Level, strengths: [Int]) -> BrowserTab {
  tab = playing.open_game()
  playing.enter(tab, level)
  for strength in strengths { shove(tab, strength) }
  tab
}

fn expect_marks(tab: BrowserTab, dividers: [Int], stalls: [(Int, Int)]) {
  for drawing in [".face", ".strip-empty"] { expect dividers_on(tab, drawing) == dividers }
  playing.expect_striped_dial(tab, stalls)
  playing.expect_striped_bars(tab, ".strip-empty", stalls)
}

test "nine ranges in The Mother Lode can be told apart" {
  tab = open_after(:mother_lode, [51, 46, 30, 21, 18, 17, 11, 3, 1])
  expect_marks(tab, [2, 16, 17, 20, 29, 45, 50], [(3, 8)])

  load(tab, :sand)
  expect tab.count(css(".face .divider")) == 0 and tab.count(css(".strip-empty .divider")) == 7
}

test "two stalls in Crooked Seam are told apart, and a new range isn't marked until its ride is over" {
  tab = open_after(:crooked_seam, [5, 12])
  stalls = [(1, 9), (10, 18)]
  expect_marks(tab, [9], stalls)

  tab.type("Strength", "20")
  tab.click("Shove")
  wait(1s)
  expect tab.is_visible("Skip")
  expect_marks(tab, [9], stalls)

  wait(10s)
  expect_marks(tab, [9, 18], stalls)
}

test "a divider is drawn between its two notches" {
  tab = open_after(:first_shift, [24, 30, 36])

  // The dial is upright between notches 30 and 31, so this is 8 degrees to the left of that.
  expect tab.attribute(css(".face [data-after='28'] .casing"), "d") == "M136.9 50.9L131.1 9.3"
  expect tab.attribute(css(".strip [data-after='28'] .cut"), "d") == "M29 0v6"
}

test "the help explains the marks" {
  tab = playing.open_game()
  tab.click("Help")
  for mark in ["Dividers", "Stripes"] { expect tab.texts(css(".legend dt")).has(mark) }
}
