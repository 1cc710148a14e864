// Keeping progress in the browser. damage.tests and unknown_names.tests have the flawed saves.
import test_tabs { wait }
import ./playing { colored_notches, open_game, shove }

with test_tabs

test "two tabs that ride at once both keep their shoves, through a reload" {
  set_time_limit(2m)
  (one, other) = (open_game(), open_game())
  other.type("Strength", "50")
  one.click("Shove")
  other.click("Shove")
  wait(6s)
  one.reload()
  for tab in [one, other] {
    expect colored_notches(tab) == playing.notches(20, 28) + playing.notches(36, 60)
  }
}

test "the game can still be played when nothing can be saved" {
  tab = open_game()
  tab.set_storage_full(true)
  for strength in [10, 24, 50] { shove(tab, strength) }
  expect tab.is_visible("Every chamber visited, in 3 shoves!")
}

test "two tabs that ride at once in wild mines both keep their shoves" {
  set_time_limit(2m)
  (one, same) = (open_game(address: "/?mine=S-1"), open_game(address: "/?mine=S-1"))
  other = open_game(address: "/?mine=M-1")
  playing.load(same, :iron)
  for tab in [one, same, other] { tab.click("Shove") }
  wait(15s)
  expect one.is_visible("2 shoves") and same.is_visible("2 shoves") and other.is_visible("1 shove")
}
