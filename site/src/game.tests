import json
import test_tabs { BrowserTab, becomes_true, css, wait }
import ./levels { Level }
import ./playing { colored_notches, open_game, tally }

with test_tabs

test "the cart scoops ore on its way, and the dial is only colored once it has arrived" {
  tab = open_game()
  tab.type("Strength", "18")
  tab.click("Shove")
  expect tab.texts(css(".reading")) == ["28 km/h · 120 kg"] and tab.count(css(".scooped")) == 0
  expect becomes_true(5s, () => tab.texts(css(".reading")) == ["17 km/h · 200 kg"])
  expect tab.count(css(".scooped")) == 1 and tab.count(css(".tripped")) == 0
  expect colored_notches(tab).is_empty() and tab.count(css(".visited")) == 0

  wait(5s)
  expect colored_notches(tab) == playing.notches(7, 18)
  expect tab.texts(css(".visited .label")) == ["✓ Sapphire"]
  expect tab.count(css(".rolling")) == 0 and tab.count(css(".scooped")) == 0
}

test "a fast cart trips the forks, which then spring back" {
  tab = open_game()
  tab.type("Strength", "50")
  tab.click("Shove")
  expect becomes_true(5s, () => tab.count(css(".tripped")) == 2)
  wait(5s)
  expect tab.count(css(".tripped")) == 0 and tab.is_visible("Replay")
}

test "a double click starts one ride, and doesn't skip it" {
  tab = open_game()
  tab.double_click(css("#shove"))
  expect tab.is_visible("Skip") and colored_notches(tab).is_empty()
}

test "changing the controls during a ride records the shove that was really made" {
  tab = open_game()
  tab.click("Shove")
  tab.type("Strength", "50")
  expect colored_notches(tab) == playing.notches(20, 28)

  tab.click("Shove")
  tab.click("Iron, 320 kg")
  wait(10s)
  expect colored_notches(tab).is_empty()
  tab.click("Empty, 120 kg")
  expect colored_notches(tab) == playing.notches(20, 28) + playing.notches(36, 60)
}

test "a chamber lights up when the cart gets there, and no sooner" {
  tab = open_game()
  tab.click("Shove")
  expect becomes_true(5s, () => tab.count(css(".speed-tag")) == 3)
  expect not tab.is_visible("✓ Emerald")
  expect becomes_true(5s, () => tab.is_visible("✓ Emerald"))
  expect tab.attribute(css(".rolling"), "transform") == "translate(801 338)"
}

test "a win isn't lost to a reload just after the last chamber lights up" {
  tab = open_game()
  for strength in [10, 50] { playing.shove(tab, strength) }
  tab.type("Strength", "24")
  tab.click("Shove")
  expect becomes_true(9s, () => tab.is_visible("✓ Emerald"))
  tab.reload()
  expect tally(tab) == "3 of 3 chambers; 3 shoves, par 4"
}

// These are all the ways that a ride can come to an end.
type Ending =
  | run_out
  | skip
  | turn_dial
  | load_iron
  | leave_mine
  | start_over
  | reload
  | close_hidden

// Returns the tab that the player goes on in.
fn end_ride(tab: BrowserTab, ending: Ending) -> BrowserTab {
  match ending {
    :run_out => wait(10s)
    :skip => tab.click("Skip")
    :turn_dial => tab.click("Stronger")
    :load_iron => for ballast in [Ballast.iron, :empty] { playing.load(tab, ballast) }
    :leave_mine => for level in [Level.long_drop, :first_shift] { playing.enter(tab, level) }
    :start_over => playing.start_over(tab)
    :reload => tab.reload()
    :close_hidden => {
      tab.hide()
      wait(1m)
      tab.close()
      return open_game()
    }
  }

  tab
}

test "every shove counts however its ride ends, and doesn't show until then" {
  set_time_limit(2m)
  ending = Ending.all[each(0..Ending.all.size)]
  earlier = [10, 50].map(strength => Launch { strength, ballast: :empty })
  tab = playing.open_mine(:level(:first_shift), earlier)
  tab.set_frame_rate(10)

  // These are a replay, a miss and a win.
  last = Launch { strength: each(10, 19, 24), ballast: :empty }
  tab.type("Strength", "{last.strength}")
  tab.click(css("#shove"))
  wait(each(600ms, 3s))
  expect tally(tab).ends_with("; 2 shoves, par 4") and tab.count(css(".strip rect")) == 2

  var made = Progress()
  for one in earlier + [last] { made.record(:level(:first_shift), one) }
  if ending == :start_over { made.start_over(:level(:first_shift)) }
  after = end_ride(tab, ending)
  expect after.stored(:local, "progress") == json.encode(made)
  score = made.logbook(:level(:first_shift)).score()
  expect tally(after).ends_with("; {score.with_noun("shove")}, par 4")
}

test "Start over is only enabled while there's a shove on show" {
  tab = open_game()
  expect tab.is_disabled("Start over")
  tab.click("Shove")
  wait(1s)
  expect tab.is_visible("Skip") and tab.is_disabled("Start over")
  wait(10s)
  expect not tab.is_disabled("Start over")
  expect tab.stored(:local, "progress")
    == `{"attempts":{"first_shift":{"shoves":[{"strength":24,"ballast":"empty"}],"wiped":0,"was_damaged":false}},"was_unreadable":false,"was_partly_unread":false}`
  playing.start_over(tab)
  expect tab.is_disabled("Start over")
}

test "the dial keeps its setting in another mine, but not through a reload" {
  tab = open_game()
  playing.load(tab, :iron)
  tab.type("Strength", "40")
  playing.enter(tab, :pay_dirt)
  expect playing.loaded(tab) == "Iron" and tab.value("Strength") == "40"
  expect tab.texts(css(".headline")) == ["Notch 40: not tried yet"]
  tab.reload()
  expect playing.heading(tab) == "3. Pay Dirt"
  expect playing.loaded(tab) == "Empty" and tab.value("Strength") == "24"
}
