import test_tabs { BrowserTab, css }
import ../playing { open_game, shove }

with test_tabs

// Whether the bright ribbon passes close over this point of the map.
fn passes(tab: BrowserTab, x: F64, y: F64) -> Bool {
  playing.bright_ribbon(tab).any(point => (point.x - x).hypot(point.y - y) < 40.0)
}

test "the map shows the route of whichever colored notch the dial is on" {
  tab = open_game()
  shove(tab, 24)
  shove(tab, 32)

  // Both end at the Emerald. One goes by the gap, and the other by the lower fork.
  expect passes(tab, 801, 338) and passes(tab, 637, 170) and not passes(tab, 631, 502)
  tab.type("Strength", "28")
  expect passes(tab, 801, 338) and passes(tab, 631, 502) and not passes(tab, 637, 170)
  tab.type("Strength", "50")
  expect tab.count(css(".ribbon")) == 2 and tab.count(css(".chosen")) == 0
  tab.click("Sand, 200 kg")
  expect tab.count(css(".ribbon")) == 0
}

test "a ribbon, its notches and its gem have one color" {
  tab = open_game()
  shove(tab, 50)
  ruby = tab.attribute(css("g:has(> .visited)"), "style")
  expect ruby is not none
  expect tab.attribute(css("g:has(> .ribbon)"), "style") == ruby
  expect tab.attribute(css("g:has(> .colored)"), "style") == ruby
}

test "a cart that's exactly at a sign's speed is shown going the fast way" {
  tab = open_game()
  shove(tab, 19)
  expect tab.texts(css(".speed-tag")) == ["27 < 28", "17 ≥ 17"]
  expect tab.texts(css(".speed-tag.fast")) == ["17 ≥ 17"]
  expect tab.count(css(".stall")) == 1 and tab.count(css(".visited")) == 0
}
