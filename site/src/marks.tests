// The marks and the list by which the dial can be read without color.
import test_tabs { BrowserTab, css, wait }
import ./levels { Level }
import ./playing { enter, load, marked_rows, open_game, rows, shove }
import ./rules/cart { all_launches }

with test_tabs

fn expect_marks(tab: BrowserTab, dividers: [Int], stalls: [(Int, Int)]) {
  for drawing in [".face", ".strip-empty"] { playing.expect_dividers(tab, drawing, dividers) }
  playing.expect_striped_dial(tab, stalls)
  playing.expect_striped_bars(tab, ".strip-empty", stalls)
}

test "nine ranges in The Mother Lode can be told apart" {
  set_time_limit(2m)
  tab = open_game()
  enter(tab, :mother_lode)
  for strength in [51, 46, 30, 21, 18, 17, 11, 3, 1] { shove(tab, strength) }
  expect_marks(tab, [2, 16, 17, 20, 29, 45, 50], [(3, 8)])
  expect rows(tab) == [
    "Notches 1–2: Ruby",
    "Notches 3–8: a stall",
    "Notches 11–16: Amethyst",
    "Notch 17: Topaz",
    "Notches 18–20: Peridot",
    "Notches 21–29: Topaz",
    "Notches 30–45: Peridot",
    "Notches 46–50: Emerald",
    "Notches 51–52: Amber",
  ]

  tab.click("Notches 30–45: Peridot")
  expect tab.value("Strength") == "30" and tab.is_visible("Replay") and tab.is_visible("9 shoves")
  expect marked_rows(tab) == ["Notches 30–45: Peridot"]

  load(tab, :sand)
  expect tab.count(css(".ranges")) == 0
  expect tab.count(css(".face .divider")) == 0 and tab.count(css(".strip-empty .divider")) == 7
}

test "two stalls in Crooked Seam are told apart, and a new range isn't marked until its ride is over" {
  tab = open_game()
  enter(tab, :crooked_seam)
  for strength in [5, 12] { shove(tab, strength) }
  stalls = [(1, 9), (10, 18)]
  two_rows: List<Text> = ["Notches 1–9: a stall", "Notches 10–18: Ruby, then a stall"]
  expect_marks(tab, [9], stalls)
  expect rows(tab) == two_rows

  tab.type("Strength", "20")
  tab.click("Shove")
  for _ in 0..3 {
    wait(1s)
    expect tab.is_visible("Skip") and rows(tab) == two_rows and marked_rows(tab).is_empty()
    expect_marks(tab, [9], stalls)
  }

  wait(10s)
  expect_marks(tab, [9, 18], stalls)
  expect rows(tab) == two_rows + ["Notches 19–23: Emerald"]
  expect marked_rows(tab) == ["Notches 19–23: Emerald"]
}

test "a first shove's stall isn't striped or listed until its ride is over" {
  tab = open_game()
  tab.type("Strength", "19")
  tab.click("Shove")
  wait(1s)
  expect tab.is_visible("Skip") and tab.count(css(".ranges, .striped, .stripes")) == 0
  wait(10s)
  expect_marks(tab, [], [(19, 19)])
  expect rows(tab) == ["Notch 19: a stall"]
}

test "a row can be chosen by the keyboard, and keeps the focus" {
  tab = open_game()
  for strength in [24, 10] { shove(tab, strength) }
  tab.focus("Replay")
  for key in ["tab", "tab", each("enter", "space")] { tab.press(key) }
  expect tab.value("Strength") == "20" and tab.is_focused("Notches 20–28: Emerald")
  expect tab.is_visible("2 shoves") and tab.is_visible("Replay")

  tab.press("left")
  expect tab.value("Strength") == "19" and marked_rows(tab).is_empty()
}

test "the rows stay where they are as each is chosen" {
  set_time_limit(2m)
  tab = playing.open_mine(:level(:needles_eye), all_launches())
  (width, height) = each((1280, 1100), (320, 1300))
  tab.resize(width, height)
  top = tab.bounding_box(css(".ranges")).y
  for row in rows(tab) {
    tab.click(row)
    expect tab.bounding_box(css(".ranges")).y == top
  }
}

test "at 1280 by 800, the whole dial stays in view when the last row is chosen" {
  set_time_limit(2m)
  tab = open_game()
  enter(tab, :mother_lode)
  for strength in [51, 46, 30, 21, 18, 17, 11, 3, 1] { shove(tab, strength) }
  tab.resize(1280, 800)
  tab.click("Notches 51–52: Amber")
  expect tab.value("Strength") == "51"
  top = tab.bounding_box(css(".panel")).y
  for part in [css(".dial"), css("#shove"), "Notches 51–52: Amber"] {
    box = tab.bounding_box(part)
    expect top <= box.y and box.y + box.height <= 800.0
  }
}

test "a divider is drawn between its two notches" {
  tab = open_game()
  for strength in [24, 30, 36] { shove(tab, strength) }

  // The dial is upright between notches 30 and 31, so this is 8 degrees to the left of that.
  expect tab.attribute(css(".face [data-after='28'] .casing"), "d") == "M136.9 50.9L131.1 9.3"
  expect tab.attribute(css(".strip [data-after='28'] .cut"), "d") == "M29 0v6"
}

test "the help explains the marks" {
  tab = open_game()
  tab.click("Help")
  for mark in ["Dividers", "Stripes", "Known ranges"] {
    expect tab.texts(css(".legend dt")).has(mark)
  }
}
