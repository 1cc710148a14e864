import test_tabs { BrowserTab, becomes_true, css, wait }
import ../playing { open_game, shove }
import ../rules/cart { Launch }

with test_tabs

// Whether the bright ribbon passes close over this point of the map.
fn passes(tab: BrowserTab, x: F64, y: F64) -> Bool {
  playing.bright_ribbon(tab).any(point => (point.x - x).hypot(point.y - y) < 40.0)
}

test "the map shows the route of whichever colored notch the dial is on" {
  tab = open_game()
  shove(tab, 24)
  shove(tab, 32)

  // Both end at the Emerald. One goes by the gap, and the other by the lower fork.
  expect passes(tab, 801, 338) and passes(tab, 637, 170) and not passes(tab, 631, 502)
  tab.type("Strength", "28")
  expect passes(tab, 801, 338) and passes(tab, 631, 502) and not passes(tab, 637, 170)
  tab.type("Strength", "50")
  expect tab.count(css(".ribbon")) == 2 and tab.count(css(".chosen")) == 0
  tab.click("Sand, 200 kg")
  expect tab.count(css(".ribbon")) == 0
}

test "a ribbon, its notches and its gem have one color" {
  tab = open_game()
  shove(tab, 50)
  ruby = tab.attribute(css("g:has(> .visited)"), "style")
  expect ruby is not none
  expect tab.attribute(css("g:has(> .ribbon)"), "style") == ruby
  expect tab.attribute(css("g:has(> .colored)"), "style") == ruby
}

test "a cart that's exactly at a sign's speed is shown going the fast way" {
  tab = open_game()
  shove(tab, 19)
  expect tab.texts(css(".speed-tag")) == ["27 < 28", "17 ≥ 17"]
  expect tab.texts(css(".speed-tag.fast")) == ["17 ≥ 17"]
  expect tab.count(css(".stall")) == 1 and tab.count(css(".visited")) == 0
}

test "a stall's cross is where the cart stops" {
  tab = playing.open_mine(:level(:tinkers_knot), [Launch { strength: 16, ballast: :sand }])
  tab.set_frame_rate(10)
  playing.load(tab, :sand)
  tab.type("Strength", "16")
  tab.click("Replay")
  expect becomes_true(10s, () => tab.texts(css(".reading")) == ["0 km/h · 320 kg"])
  wait(300ms)
  cart = playing.translation_of(tab, ".rolling")
  cross = playing.read_point((tab.attribute(css(".chosen .stall"), "d") else "M")[1..].cut('m').0)

  // This ribbon runs 17 above the rails.
  expect (cross.x - cart.x).hypot(cross.y - cart.y) < 18.0
}
