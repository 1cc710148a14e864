// What the page does with a save that has a name which the game doesn't know.
import json
import test_tabs { BrowserTab, css }
import ./playing { listed, messages, open_game, open_with_save, shove, tally }
import ./progress { Progress }

with test_tabs

const partly_unread = "Part of the save couldn't be read, so some progress may be missing."

// First Shift is won in three shoves, and The Long Drop has one.
fn played_save() -> Text {
  tab = open_game()
  for strength in [10, 24, 50] { shove(tab, strength) }
  playing.enter(tab, :long_drop)
  shove(tab, 1)
  playing.enter(tab, :first_shift)
  save = tab.stored(:local, "progress") else panic("the shoves were saved")
  tab.close()
  save
}

test "a misspelled `attempts` brings a message, which stays until it's dismissed" {
  save = played_save().replace("attempts", "attemps")
  tab = open_with_save(save)
  expect tally(tab) == "0 of 3 chambers; 0 shoves, par 4" and messages(tab) == [partly_unread]
  shove(tab, 30)
  tab.reload()
  other = open_game()
  expect tally(tab) == "1 of 3 chambers; 1 shove, par 4"
    and tab.stored(:local, "progress.unread") == save
  expect messages(tab) == [partly_unread] and messages(other) == [partly_unread]
  tab.click("Dismiss")
  tab.reload()
  expect messages(tab).is_empty() and messages(other).is_empty()
  expect tally(tab) == "1 of 3 chambers; 1 shove, par 4"
}

test "a misspelled name in one mine costs only what's under it, and is told just once" {
  set_time_limit(2m)
  (name, misspelled, left, standing) = each(
    ("first_shift", "first_shif", "0 of 3 chambers; 0 shoves, par 4", "3 chambers"),
    (`shift":{"shoves`, `shift":{"shove`, "0 of 3 chambers; 0 shoves, par 4", "★★★ 3 shoves"),
    ("best", "bset", "3 of 3 chambers; 3 shoves, par 4", "3 chambers"),
  )

  save = played_save().replace(name, misspelled)
  tab = open_with_save(save)
  expect messages(tab) == [partly_unread]
    and tally(tab) == left
    and listed(tab, :standings)[0] == standing
  tab.click("Dismiss")
  tab.reload()
  expect messages(tab).is_empty() and tally(tab) == left and listed(tab, :standings)[0] == standing
  expect tab.stored(:local, "progress.unread") == save
  playing.enter(tab, :long_drop)
  expect tally(tab) == "1 of 4 chambers; 1 shove, par 6"
}

test "a shove with a misspelled name is damage, and that's the only message" {
  tab = open_with_save(played_save().replace(`strength":10`, `strngth":10`))
  expect messages(tab) == ["The save for First Shift was damaged, so that mine starts afresh."]
}

test "a save with both kinds brings both messages, and each is dismissed by itself" {
  set_time_limit(2m)
  save = played_save().replace("best", "bset").replace(`strength":1,`, `strength":61,`)
  tab = open_with_save(save)
  afresh = "The save for The Long Drop was damaged, so that mine starts afresh."
  expect messages(tab) == [afresh, partly_unread]
    and tally(tab) == "3 of 3 chambers; 3 shoves, par 4"

  (dismissed, left) = each((".damage", partly_unread), (".unread", afresh))
  tab.click(css("{dismissed} button"))
  tab.reload()
  expect messages(tab) == [left]
  tab.click("Dismiss")
  tab.reload()
  expect messages(tab).is_empty() and tab.stored(:local, "progress.unread") == save
}

// This has every name that a mine's entry can have.
const full_save = """
  \{"attempts":\{
    "pay_dirt":\{"shoves":[\{"strength":9,"ballast":"iron"}],"best":7},
    "S-1":\{
      "shoves":[\{"strength":30,"ballast":"sand"}],
      "best":6,"first":8,"wiped":2,"was_damaged":false}},
  "was_unreadable":false}
  """

fn entry_in(save: Str, mine: Str) -> Text { json.parse(save).at("attempts").at(mine).json() }

// Returns the save once for each name that it has, with that one misspelled, and once for each
// object, with a name added.
fn with_one_unknown_name(save: Str) -> List<Text> {
  var saves = List<Text>()
  for at in 0..save.size {
    if save[at..].starts_with(`":`) { saves.push("{save[..at]}x{save[at..]}") }
    if save[at] == '{' { saves.push(save[..at + 1] + `"note":{},` + save[at + 1..]) }
  }

  saves
}

test "an unknown name anywhere is told, and costs nothing that can still be read" {
  set_time_limit(2m)
  save = each(with_one_unknown_name(full_save))
  tab = open_with_save(save)

  // This reading skips unknown names. It only fails where a shove has lost one of its own.
  readable = json.try_decode<Progress>(save)
  if readable is none {
    expect messages(tab).size == 1 and messages(tab)[0].ends_with("so that mine starts afresh.")
    return
  }

  expect messages(tab) == [partly_unread]
  tab.click("Dismiss")
  tab.reload()
  expect messages(tab).is_empty() and tab.stored(:local, "progress.unread") == save
  kept = tab.stored(:local, "progress") else panic("dismissing saves")
  for mine in ["pay_dirt", "S-1"] {
    expect entry_in(kept, mine) == entry_in(json.encode(readable), mine)
  }
}

test "an unknown name anywhere is told beside damage, in the same mine or another" {
  set_time_limit(2m)
  damaged = full_save.replace(`"strength":9`, `"strength":61`)
  save = each(
    with_one_unknown_name(damaged).filter(
      one => ["attemptsx", "pay_dirtx", "shovesx", "strengthx", "ballastx"].all(
        hides_or_is_damage => not one.contains(hides_or_is_damage)
      )
    )
  )

  expect messages(open_with_save(save))
    == ["The save for Pay Dirt was damaged, so that mine starts afresh.", partly_unread]
}

test "a flag that can't be read is told too, though no mine is lost" {
  tab = open_with_save(full_save.replace(`"was_unreadable":false`, `"was_unreadable":7`))
  expect messages(tab) == [partly_unread] and listed(tab, :standings)[2] == "★★★ 7 shoves"
}

test "a message that's still showing outlasts later trouble of the other kind" {
  (first, from, to, message) = each(
    ("hello", "shoves", "shove", "The save couldn't be read, so every mine starts afresh."),
    (`{"x":1}`, `:30`, `:61`, "The save for S-1 was damaged, so that mine starts afresh."),
  )

  tab = open_with_save(first)
  tab.visit("/?mine=S-1")
  shove(tab, 30)
  save = tab.stored(:local, "progress") else panic("the shove was saved")
  tab.store(:local, "progress", save.replace(from, to))
  tab.reload()
  expect messages(tab) == [message, partly_unread]
}

// Each earlier version wrote one of these.
const old_saves: List<Text> = [
  `{"attempts":{"first_shift":{"shoves":[SHOVE],"best":3}}}`,
  `{"attempts":{"first_shift":{"shoves":[SHOVE],"best":3,"was_damaged":false}}}`,
  `{"attempts":{"first_shift":{"shoves":[SHOVE],"best":3,"was_damaged":false}},"was_unreadable":false}`,
  `{"attempts":{"first_shift":{"shoves":[SHOVE],"best":3,"wiped":0,"was_damaged":false},"L-9999":{"shoves":[],"best":9,"first":12,"wiped":3,"was_damaged":false}},"was_unreadable":false}`,
]

test "a save from an earlier version comes back whole, with no message" {
  tab = open_with_save(each(old_saves).replace("SHOVE", `{"strength":10,"ballast":"empty"}`))
  expect messages(tab).is_empty() and listed(tab, :standings)[0] == "★★★ 3 shoves"
  shove(tab, 50)
  tab.reload()
  expect messages(tab).is_empty() and tally(tab) == "2 of 3 chambers; 2 shoves, par 4"
  expect tab.stored(:local, "progress.unread") is none
}

test "all three messages come in order, and only the two about the save outlast a reload" {
  tab = open_with_save(
    `{"attempts":{"S-1":null,"pay_dirt":null,"L-2":7,"first_shift":null},"note":1}`
  )
  tab.visit("/?mine=X-5")
  bad_link = "The link's code isn't a mine. A code looks like M-42."
  afresh =
    "The saves for First Shift, Pay Dirt, S-1 and L-2 were damaged, so those mines start afresh."
  expect messages(tab) == [bad_link, afresh, partly_unread]
  tab.reload()
  expect messages(tab) == [afresh, partly_unread]
}
