// What the page does with a save that has a name which the game doesn't know.
import test_tabs { BrowserTab, css }
import ./damage { open_with, standings, tally }
import ./playing { open_game, shove }

with test_tabs

const partly_unread = "Part of the save couldn't be read, so some progress may be missing."

fn messages(tab: BrowserTab) -> List<Text> { tab.texts(css(".messages p")) }

// First Shift is won in three shoves, and The Long Drop has one.
fn played_save() -> Text {
  tab = open_game()
  for strength in [10, 24, 50] { shove(tab, strength) }
  playing.enter(tab, :long_drop)
  shove(tab, 1)
  playing.enter(tab, :first_shift)
  save = tab.stored(:local, "progress") else panic("the shoves were saved")
  tab.close()
  save
}

test "a misspelled `attempts` brings a message, which stays until it's dismissed" {
  save = played_save().replace("attempts", "attemps")
  tab = open_with(save)
  expect tally(tab) == ["0 of 3", "0 shoves"] and messages(tab) == [partly_unread]
  shove(tab, 30)
  tab.reload()
  other = open_game()
  expect tally(tab) == ["1 of 3", "1 shove"] and tab.stored(:local, "progress.unread") == save
  expect messages(tab) == [partly_unread] and messages(other) == [partly_unread]
  tab.click("Dismiss")
  tab.reload()
  expect messages(tab).is_empty() and messages(other).is_empty()
  expect tally(tab) == ["1 of 3", "1 shove"]
}

test "a misspelled name in one mine costs only what's under it, and is told just once" {
  (name, misspelled, left, standing) = each(
    ("first_shift", "first_shif", "0 of 3, 0 shoves", "3 chambers"),
    (`shift":{"shoves`, `shift":{"shove`, "0 of 3, 0 shoves", "★★★ 3 shoves"),
    ("best", "bset", "3 of 3, 3 shoves", "3 chambers"),
  )

  save = played_save().replace(name, misspelled)
  tab = open_with(save)
  expect messages(tab) == [partly_unread]
    and tally(tab).join(", ") == left
    and standings(tab)[0] == standing
  tab.click("Dismiss")
  tab.reload()
  expect messages(tab).is_empty()
    and tally(tab).join(", ") == left
    and standings(tab)[0] == standing
  expect tab.stored(:local, "progress.unread") == save
  playing.enter(tab, :long_drop)
  expect tally(tab) == ["1 of 4", "1 shove"]
}

test "a shove with a misspelled name is damage, and that's the only message" {
  tab = open_with(played_save().replace(`strength":10`, `strngth":10`))
  expect messages(tab) == ["The save for First Shift was damaged, so that mine starts afresh."]
}

test "a save with both kinds brings both messages, and each is dismissed by itself" {
  save = played_save().replace("best", "bset").replace(`strength":1,`, `strength":61,`)
  tab = open_with(save)
  afresh = "The save for The Long Drop was damaged, so that mine starts afresh."
  expect messages(tab) == [afresh, partly_unread] and tally(tab) == ["3 of 3", "3 shoves"]

  (dismissed, left) = each((".damage", partly_unread), (".unread", afresh))
  tab.click(css("{dismissed} button"))
  tab.reload()
  expect messages(tab) == [left]
  tab.click("Dismiss")
  tab.reload()
  expect messages(tab).is_empty() and tab.stored(:local, "progress.unread") == save
}
