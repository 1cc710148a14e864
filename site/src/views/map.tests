import test_tabs { css, wait }
import ../levels { Level }
import ../playing { open_game }

with test_tabs

test "on a phone, the view moves in for a ride and back out after it" {
  tab = open_game()
  tab.resize(390, 800)
  tab.click("Shove")
  wait(1s)
  close_up = tab.bounding_box(css(".rails")).width
  gauge = tab.bounding_box(css(".gauge"))
  expect 0.0 < gauge.x and gauge.x + gauge.width < 390.0
  tab.click("Skip")
  wait(1s)
  expect tab.bounding_box(css(".rails")).width < 0.7 * close_up
}

test "the arrow keys pan a map that's zoomed in, and leave the dial alone" {
  tab = open_game()
  tab.click("Zoom in")
  tab.press("right")
  expect tab.value("Strength") == "24"
}

test "the arrow keys go to the map while + has it zoomed in, and to the dial again after -" {
  tab = open_game()
  playing.load(tab, :sand)
  tab.focus("Map")
  for (key, strength, moves_map) in [
    ("right", "25", false),
    ("+", "25", true),
    ("right", "25", true),
    ("-", "25", true),
    ("right", "26", false),
  ] {
    before = tab.bounding_box(css(".rails")).x
    tab.press(key)
    wait(1s)
    expect (tab.bounding_box(css(".rails")).x != before) == moves_map
    expect tab.value("Strength") == strength and playing.loaded(tab) == "Sand"
  }
}

test "another mine starts with the whole map in view" {
  tab = open_game()
  tab.click("Zoom in")
  expect not tab.is_disabled("Zoom out")
  playing.enter(tab, :long_drop)
  expect tab.is_disabled("Zoom out")
}

test "the arrows are on a fork's fast branch" {
  tab = open_game()

  // At the fork marked 37, the fast branch climbs and the slow one falls.
  fork = "g[transform='translate(471 351)']"
  expect tab.bounding_box(css("{fork} .arrow:first-of-type")).y
    < tab.bounding_box(css("{fork} .pivot")).y - 20.0
}

test "on a phone that's on its side, the cart is still in view late in a ride" {
  tab = playing.open_mine(:level(:old_workings), [])
  tab.resize(844, 340)
  tab.set_frame_rate(10)
  tab.click("Shove")
  wait(5s)
  expect tab.bounding_box(css(".gauge")).x > 0.0
}

test "in a frame of any shape, the map is in the middle, and a close view keeps the cart in sight" {
  set_time_limit(2m)

  // These are the smallest mine and the largest, and both rides go to the far end.
  (level, strength) = each((Level.first_shift, 60), (Level.mother_lode, 20))
  (width, height) = each((375, 553), (390, 800), (844, 340), (700, 600), (1920, 950))
  tab = playing.open_mine(:level(level), [])
  tab.resize(width, height)
  tab.set_frame_rate(10)
  wait(1s)
  (frame, map) = (tab.bounding_box(css(".viewport")), tab.bounding_box(css(".map")))
  expect (map.x + map.width / 2.0 - frame.x - frame.width / 2.0).abs() < 1.0
  expect (map.y + map.height / 2.0 - frame.y - frame.height / 2.0).abs() < 1.0
  expect min(frame.width - map.width, frame.height - map.height).abs() < 1.0

  for _ in 0..2 { tab.click("Zoom in") }
  tab.type("Strength", "{strength}")
  tab.click("Shove")
  wait(300ms)
  while tab.is_visible("Skip") {
    for part in tab.bounding_boxes(css(".gauge, .rolling .wheel")) {
      expect frame.x <= part.x and part.x + part.width <= frame.x + frame.width
      expect frame.y <= part.y and part.y + part.height <= frame.y + frame.height
    }

    wait(500ms)
  }
}
