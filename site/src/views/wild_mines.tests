import clock { FakeClock }
import test_tabs { BrowserTab, css, open_blank_tab, wait }
import time
import ../code { all_codes }
import ../playing { heading, open_game, shove, tally, type_code }

with test_tabs

fn clock_at(moment: Str) -> FakeClock {
  FakeClock { ms: time.parse(moment)?.ms() else panic("not a time") }
}

fn open_list_in(zone: Str) -> BrowserTab {
  tab = open_blank_tab(browser: zone)
  tab.set_time_zone(zone)
  tab.visit("/")
  tab.click(css(".level"))
  tab
}

test "today's mine goes by the player's calendar" with Clock = clock_at("2027-01-08T20:00:00Z") {
  set_time_limit(2m)
  tokyo = open_list_in("Asia/Tokyo")
  expect tokyo.texts(css(".today")) == ["Today's mine: M-9"]
  tokyo.close()
  tab = open_list_in("America/New_York")
  tab.click("Today's mine: M-8")
  expect heading(tab) == "M-8" and tally(tab) == "0 of 7 chambers; 0 shoves, par 10"
  expect tab.address() == "/?mine=M-8"

  // The list is open as midnight comes.
  wait(9h - 1m)
  tab.click(css(".level"))
  expect tab.texts(css(".today")) == ["Today's mine: M-8"]
  wait(61s)
  expect tab.texts(css(".today")) == ["Today's mine: M-9"] and heading(tab) == "M-8"
  tab.reload()
  expect heading(tab) == "M-8"
}

test "every spelling of a code opens the same mine" {
  tab = open_game()
  type_code(tab, "m42")
  shove(tab, 30)
  for typed in ["M-42", " m 0042 "] {
    playing.enter(tab, :first_shift)
    type_code(tab, typed)
    expect heading(tab) == "M-42" and tab.is_visible("1 shove") and tab.address() == "/?mine=M-42"
  }

  type_code(tab, "S-42")
  expect tally(tab) == "0 of 5 chambers; 0 shoves, par 7"
  type_code(tab, "L-42")
  expect tally(tab) == "0 of 9 chambers; 0 shoves, par 13"
}

test "anything else is refused with an example, and changes nothing" {
  tab = open_game(address: "/?mine=S-7")
  type_code(tab, each("M-0", "M-10000", "M-4.2", "M--42", "X-5", "42", ""))
  expect tab.has_text(css("form [role='alert']"), "such as M-42")
  expect heading(tab) == "S-7" and tab.address() == "/?mine=S-7"

  // Its keys aren't taken for the game's.
  tab.type("Code", "s 2")
  expect not tab.has_text(css("form"), "such as M-42")
  tab.press("enter")
  expect heading(tab) == "S-2" and tab.stored(:local, "progress") is none
}

test "New mine opens a mine of its size, and not always the same one" {
  (letter, chambers) = each(("S", 5), ("M", 7), ("L", 9))
  tab = open_game()
  var opened = Set<Text>()
  for _ in 0..3 {
    tab.click(css(".level"))
    tab.click("New mine, size {letter}, {chambers} chambers")
    expect heading(tab).starts_with("{letter}-") and tab.count(css(".chamber")) == chambers
    opened.add(heading(tab))
  }

  expect opened.size == 3
}

test "New mine finds the one code that has no progress" {
  set_time_limit(2m)
  entries = all_codes(:small)
    .filter(code => code.number != 4321)
    .map(code => "\"{code.name()}\":\{\"wiped\":1}")
  tab = open_game()
  tab.store(:local, "progress", "\{\"attempts\":\{{entries.join(",")}}}")
  tab.click(css(".level"))
  tab.click("New mine, size S, 5 chambers")
  expect heading(tab) == "S-4321"
}
