import test_tabs { css, wait }
import ../levels { Level }
import ../playing { open_mine }
import ../rules/cart { Ballast }

with test_tabs

// Each number that the speedometer shows in turn, from the shove until the cart scoops ore or the
// report has this many lines.
fn readings(level: Level, launch: Launch, unit: Str, lines: Int) -> List<Int> {
  tab = open_mine(:level(level), [])
  tab.click(unit)
  playing.load(tab, launch.ballast)
  tab.type("Strength", "{launch.strength}")
  tab.click("Shove")
  var shown = List<Int>()
  loop {
    gauge = tab.texts(css(".reading"))[0]
    if not gauge.ends_with(" {launch.ballast.weight} kg") { return shown }
    number = gauge.cut(' ').0.to_int() else panic("not a speed: {gauge}")
    if shown.last() != number { shown.push(number) }
    if tab.count(css(".report li")) >= lines { return shown }
    wait(16ms)
  }
}

test "the speedometer of a cart that only slows never rises" {
  launch = Launch { strength: 19, ballast: :empty }
  expect readings(:first_shift, launch, "mph", 1) == [18, 17]
  expect readings(:first_shift, launch, "km/h", 1) == [29, 28, 27]
}

test "the speedometer of a cart that rolls down from a fork to the ore never falls" {
  shown = readings(:first_shift, Launch { strength: 34, ballast: :iron }, "mph", 2)
  expect shown == [16, 17, 18]
}

test "the speedometer rises just once to the number of a sign that the cart only just makes" {
  expect readings(:long_drop, Launch { strength: 25, ballast: :empty }, "mph", 1) == [21, 22]
}
