import test_tabs { css, open_tab }
import ./levels

with test_tabs

test "the first mine is drawn, with rails for each of its tracks" {
  tab = open_tab("/")
  tracks = levels.Level.first_shift.mine().maze.places.sum(place => place.feature.exits().size)
  expect (tab.attribute(css(".rails"), "d") else "").bytes.count(c => c == 'M') == tracks
}
