// The game as a whole.
import test_tabs { css }
import ./levels { Level }
import ./playing { open_game, win }

with test_tabs

test "the first mine is drawn with its tracks, signs, ore and chambers" {
  tab = open_game()
  expect (tab.attribute(css(".rails"), "d") else "").bytes.count(c => c == 'M') == 10
  expect tab.texts(css(".sign.fork")) == ["28", "37", "17"]
    and tab.texts(css(".sign.gap")) == ["40"]
  expect tab.texts(css(".map .label")) == ["+80 kg", "Ruby", "Emerald", "Sapphire"]
}

test "the whole game can be played to its end" {
  set_time_limit(8m)
  tab = open_game()
  tab.set_frame_rate(10)
  for level in Level.all {
    win(tab, level)
    expect tab.count(css(".visited")) == level.chambers and tab.count(css(".won .earned")) == 3
    if level != :mother_lode { tab.click("Next mine") }
  }

  expect tab.is_visible("That's all 12 mines. The mountain is yours.")
}

test "random clicking, typing and reloading never breaks the page" {
  set_time_limit(2m)
  tab = open_game()
  tab.set_frame_rate(10)
  tab.run_random_steps(80)
  expect tab.count(css(".notch")) == 60
}

test "the example in README.md wins First Shift, and a later shove is kept but leaves the score alone" {
  set_time_limit(2m)
  tab = open_game()
  for (strength, headline) in [
    (24, "Notches 20–28: Emerald"),
    (10, "Notches 7–18: Sapphire"),
    (50, "Notches 36–60: Ruby"),
  ] {
    playing.shove(tab, strength)
    expect tab.texts(css(".headline")) == [headline]
  }

  expect tab.is_visible("Next mine") and tab.is_visible("Every chamber visited, in 3 shoves!")
  expect tab.count(css(".won .earned")) == 3

  playing.load(tab, :sand)
  playing.shove(tab, 30)
  expect tab.texts(css(".headline")) == ["Notches 28–39: Emerald"]
  expect tab.texts(css(".report li"))
    == ["Fork 28 fast way at 30 km/h", "Fork 37 slow way at 29 km/h", "Fork 17 fast way at 32 km/h"]

  tab.reload()
  playing.load(tab, :sand)
  expect playing.rows(tab) == ["Notches 28–39: Emerald"]
  expect tab.is_visible("3 shoves") and tab.count(css(".won .earned")) == 3
}
