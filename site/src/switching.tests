// The switch between km/h and mph.
import test_tabs { BrowserTab, becomes_true, css, open_blank_tab, wait }
import ./playing { colored_notches, heading, load, open_game, shove, tally }

with test_tabs

// The unit that the switch has chosen, which must be the only one that's written beside a speed.
fn unit_of(tab: BrowserTab) -> Text {
  [chosen] = tab.texts(css(".segmented [aria-pressed='true']")) else panic("one unit is chosen")
  [other] = tab.texts(css(".segmented [aria-pressed='false']")) else panic("there are two units")
  expect tab.texts(css(".face .speed"))[0].ends_with(" {chosen}")
  expect tab.texts(css(".game"))[0].split_text(other).size == 2
  chosen
}

fn report(tab: BrowserTab) -> List<Text> { tab.texts(css(".report li")) }

test "the game starts in km/h, and mph changes the signs and the dial but no weight" {
  tab = open_game()
  expect unit_of(tab) == "km/h"
  expect tab.texts(css(".sign.fork")) == ["28", "37", "17"]
    and tab.texts(css(".sign.gap")) == ["40"]
  tab.click("mph")
  expect unit_of(tab) == "mph" and tab.value("Strength") == "24"
  expect tab.texts(css(".sign.fork")) == ["18", "23", "11"]
    and tab.texts(css(".sign.gap")) == ["25"]
  tab.type("Strength", "50")
  expect tab.texts(css(".face .speed")) == ["37 mph"]
  load(tab, :iron)
  tab.type("Strength", "1")
  expect tab.texts(css(".face .speed")) == ["4 mph"]
  expect tab.texts(css(".ballasts small")) == ["120 kg", "200 kg", "320 kg"]
}

test "a route that's already shown changes its unit at once, for no shove" {
  tab = open_game()
  tab.click("mph")
  tab.type("Strength", "50")
  tab.click("Shove")
  expect tab.texts(css(".reading")) == ["37 mph · 120 kg"] and unit_of(tab) == "mph"
  wait(10s)
  expect tab.texts(css(".headline")) == ["Notches 36–60: Ruby"]
  expect report(tab)
    == ["Fork 18 fast way at 36 mph", "Fork 23 fast way at 36 mph", "Gap 25 clears it at 34 mph"]
  expect tab.texts(css(".speed-tag")) == ["36 ≥ 18", "36 ≥ 23", "34 ≥ 25"]

  saved = tab.stored(:local, "progress")
  tab.click("km/h")
  expect report(tab)
    == ["Fork 28 fast way at 59 km/h", "Fork 37 fast way at 58 km/h", "Gap 40 clears it at 55 km/h"]
  expect tab.texts(css(".speed-tag"))[0] == "59 ≥ 28" and unit_of(tab) == "km/h"
  expect tally(tab) == "1 of 3 chambers; 1 shove, par 4" and tab.stored(:local, "progress") == saved
}

test "switching during a ride neither skips it nor restarts it" {
  tab = open_game()
  tab.type("Strength", "10")
  tab.click("Shove")
  wait(1s)
  before = playing.translation_of(tab, ".rolling")
  tab.click("mph")
  expect playing.translation_of(tab, ".rolling") == before and unit_of(tab) == "mph"
  wait(200ms)
  expect playing.translation_of(tab, ".rolling").x > before.x and colored_notches(tab).is_empty()

  wait(10s)
  expect tab.texts(css(".headline")) == ["Notches 7–18: Sapphire"]
  expect report(tab)
    == ["Fork 18 slow way at 11 mph", "Ore +80 kg slows to 8 mph", "Fork 11 slow way at 7 mph"]
}

test "in mph, a cart that only just makes a sign reads as that sign, on its speedometer too" {
  tab = open_game()
  tab.click("mph")
  tab.type("Strength", "19")
  tab.click("Shove")

  // The second fork needs 17 km/h, which is 10.56 mph, and this cart is under 11 mph there.
  expect becomes_true(5s, () => tab.count(css(".speed-tag")) == 2)
  expect tab.texts(css(".speed-tag")) == ["17 < 18", "11 ≥ 11"]
  expect tab.texts(css(".reading")) == ["11 mph · 200 kg"]
  expect report(tab).last() == "Fork 11 fast way at 11 mph"
}

test "the choice outlasts a reload and holds in a wild mine, but isn't in its link" {
  tab = open_game()
  tab.click("mph")
  tab.reload()
  playing.type_code(tab, "M-8")
  expect unit_of(tab) == "mph"
  shove(tab, 50)
  expect tab.texts(css(".headline")) == ["Notches 46–60: Ruby, then Emerald"]
  expect tab.texts(css(".speed-tag")).map(tag => tag[tag.size - 2..]) == ["28", "34"]
  expect report(tab).has("Ruby rolls on at 34 mph")
  tab.click("Share")
  link = tab.copied() else panic("nothing was copied")
  expect link.ends_with("/?mine=M-8") and tab.address() == "/?mine=M-8"

  friend = open_game(address: "/?mine=M-8", browser: "friend")
  shove(friend, 50)
  expect unit_of(friend) == "km/h"
  expect friend.texts(css(".speed-tag")).map(tag => tag[tag.size - 2..]) == ["44", "54"]
}

test "the choice reaches another tab, which keeps its mine, its dial and its ride" {
  set_time_limit(2m)
  first = open_game()
  second = open_game(address: "/?mine=M-8")
  second.type("Strength", "50")
  first.click("mph")
  expect unit_of(second) == "mph" and second.value("Strength") == "50"
  expect heading(first) == "1. First Shift" and heading(second) == "M-8"

  second.click("Shove")
  wait(600ms)
  first.click("km/h")
  expect unit_of(second) == "km/h" and second.is_visible("Skip")
  wait(10s)
  expect tally(second) == "2 of 7 chambers; 1 shove, par 10"
}

test "a kept choice that can't be read gives km/h, with no message and no loss" {
  tab = open_game()
  for (unit, strength) in [("km/h", 10), ("mph", 24), ("km/h", 50)] {
    tab.click(unit)
    shove(tab, strength)
  }

  tab.click("mph")
  expect tab.stored(:local, "unit") == `"mph"`
  tab.store(:local, "unit", each(`"knots"`, "knots", "", "null", "1", `{"mph":1}`))
  if each(true, false) { tab.reload() }
  expect unit_of(tab) == "km/h" and tab.count(css("[role='alert']")) == 0
  expect tab.is_visible("Every chamber visited, in 3 shoves!")
  expect tab.count(css(".won .earned")) == 3

  tab.click("mph")
  tab.reload()
  expect unit_of(tab) == "mph" and tab.count(css(".won .earned")) == 3
}

test "the switch works even if the browser has no room to keep the choice" {
  tab = open_game()
  tab.set_storage_full(true)
  tab.click("mph")
  expect unit_of(tab) == "mph"
}

test "the switch works by keyboard, without moving the dial or shoving" {
  tab = open_game()
  tab.focus("Shove")
  for key in ["shift+tab", "enter"] { tab.press(key) }
  expect unit_of(tab) == "mph"
  for key in ["shift+tab", "space"] { tab.press(key) }
  expect unit_of(tab) == "km/h" and tab.value("Strength") == "24" and tab.is_visible("Shove")
}

test "the switch works by touch on the smallest phone, and is large enough for a finger" {
  tab = open_blank_tab()
  tab.add_touch_screen()
  tab.resize(320, 568)
  tab.visit("/")
  for unit in ["mph", "km/h"] {
    tab.tap(unit)
    box = tab.bounding_box(unit)
    expect unit_of(tab) == unit and box.width >= 40.0 and box.height >= 40.0
  }
}

test "the help explains the switch" {
  tab = open_game()
  tab.click("Help")
  expect tab.texts(css(".legend dt")).has("km/h or mph")
}

test "a hint is the same in both units" {
  tab = open_game()
  for strength in [10, 24, 1, 19, 30] { shove(tab, strength) }
  [hint] = tab.texts(css(".hint")) else panic("three misses earn a hint")
  tab.click("mph")
  expect tab.texts(css(".hint")) == [hint]
}
