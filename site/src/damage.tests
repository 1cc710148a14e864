// What the page does with a save that's damaged.
import json
import random
import test_tabs { BrowserTab, css, wait }
import ./levels { Level }
import ./playing { listed, messages, open_game, open_with_save, tally, wild }
import ./progress { Progress }
import ./rules/cart { Launch }
import ./rules/logbook { Logbook }

with test_tabs

const bad_shove = """
  \{"attempts":\{
    "first_shift":\{"best":3,"shoves":[
      \{"strength":10,"ballast":"empty"},
      \{"strength":24,"ballast":"empty"},
      \{"strength":50,"ballast":"empty"}]},
    "long_drop":\{"shoves":[\{"strength":61,"ballast":"empty"}]}}}
  """

const bad_scores =
  `{"attempts":{"pay_dirt":{"best":-4},"dead_weight":{"best":0},"first_shift":{"best":2}}}`

test "a shove of 61 in the second mine doesn't cost the first its win" {
  tab = open_with_save(bad_shove)
  expect tally(tab) == "3 of 3 chambers; 3 shoves, par 4"
  playing.enter(tab, :long_drop)
  playing.shove(tab, 1)
  tab.reload()
  expect tally(tab) == "1 of 4 chambers; 1 shove, par 6"
    and listed(tab, :standings)[0] == "★★★ 3 shoves"
  expect tab.stored(:local, "progress.unread") == bad_shove
}

test "a best score under 1 is dropped, and any other is believed" {
  tab = open_with_save(bad_scores)
  expect listed(tab, :standings)[..4] == ["★★★ 2 shoves", "4 chambers", "5 chambers", "5 chambers"]
}

test "the message names the damaged mine, and doesn't return once it's dismissed" {
  tab = open_with_save(bad_shove)
  expect messages(tab) == ["The save for The Long Drop was damaged, so that mine starts afresh."]
  tab.click("Dismiss")
  expect messages(tab).is_empty() and tab.stored(:local, "progress.unread") == bad_shove
  tab.reload()
  expect messages(tab).is_empty() and tally(tab) == "3 of 3 chambers; 3 shoves, par 4"

  playing.enter(tab, :long_drop)
  playing.shove(tab, 1)
  tab.reload()
  expect messages(tab).is_empty() and tally(tab) == "1 of 4 chambers; 1 shove, par 6"
  expect listed(tab, :standings)[0] == "★★★ 3 shoves"

  // New damage gets a new message.
  tab.store(:local, "progress", bad_scores)
  tab.reload()
  expect messages(tab)
    == ["The saves for Pay Dirt and Dead Weight were damaged, so those mines start afresh."]
}

const all_afresh = "The save couldn't be read, so every mine starts afresh."

test "a save that can't be read at all starts every mine afresh, and says so" {
  save = each("hello", "", "null", "[]", `{"attempts":7}`, bad_shove[..90])
  tab = open_with_save(save)
  expect messages(tab) == [all_afresh] and tally(tab) == "0 of 3 chambers; 0 shoves, par 4"
  tab.click("Dismiss")
  tab.reload()
  expect messages(tab).is_empty() and tab.stored(:local, "progress.unread") == save
}

test "there's no message with no save, or with a sound one" {
  expect messages(open_game()).is_empty()
  for save in ["\{}", `{"attempts":null}`, bad_shove.replace("61", "60")] {
    expect messages(open_with_save(save)).is_empty()
  }
}

test "the message stays through play and reloads, until any tab dismisses it" {
  tab = open_with_save("hello")
  playing.win(tab, :first_shift)
  playing.start_over(tab)
  wait(1m)
  tab.reload()
  other = open_game()
  expect messages(tab) == [all_afresh] and messages(other) == [all_afresh]

  // Dismissing it doesn't end a ride, or undo its shove.
  for label in ["Shove", "Dismiss"] { tab.click(label) }
  expect messages(tab).is_empty() and messages(other).is_empty() and tab.is_visible("Skip")
  tab.reload()
  expect tally(tab) == "1 of 3 chambers; 1 shove, par 4"
    and listed(tab, :standings)[0] == "★★★ 3 shoves"
}

test "with no room to keep the old text aside, it stays where it is and the game goes on" {
  tab = open_with_save(bad_shove)
  tab.set_storage_full(true)
  tab.click(css(".damage button"))
  playing.enter(tab, :long_drop)
  for strength in [1, 10] { playing.shove(tab, strength) }
  expect messages(tab).is_empty() and tally(tab) == "2 of 4 chambers; 2 shoves, par 6"
  expect listed(tab, :standings)[0] == "★★★ 3 shoves"
    and tab.stored(:local, "progress") == bad_shove
}

// Each of these stands for one mine's whole entry, in which SHOVE is a real launch.
const bad_entries: List<Text> = [
  "null",
  "7",
  `"hello"`,
  "[SHOVE]",
  `{"best":3,"shoves":SHOVE}`,
  `{"best":3,"shoves":[SHOVE,null]}`,
  `{"best":3,"shoves":[SHOVE,{"strength":0,"ballast":"empty"}]}`,
  `{"best":3,"shoves":[{"strength":61,"ballast":"sand"},SHOVE]}`,
  `{"best":3,"shoves":[{"strength":2.5,"ballast":"sand"}]}`,
  `{"best":3,"shoves":[{"strength":2,"ballast":"gold"}]}`,
  `{"best":3,"shoves":[{"strength":2}]}`,
  `{"best":0,"shoves":[SHOVE]}`,
  `{"best":-1,"shoves":[SHOVE]}`,
  `{"best":1.5,"shoves":[SHOVE]}`,
  `{"best":"3","shoves":[SHOVE]}`,
  `{"best":1e999,"shoves":[SHOVE]}`,
  `{"best":"\ud800"}`,
  `{"best":3,"first":0}`,
  `{"best":3,"first":4.5}`,
  `{"wiped":-1,"shoves":[SHOVE]}`,
  `{"wiped":9223372036854775807,"shoves":[SHOVE]}`,
  // A strict parser refuses a whole text for any of these, which repeat a name or nest deeply.
  `{"best":3,"best":4}`,
  `{"best":3},"NAME":{"best":4}`,
  "[".repeat(20_000) + "]".repeat(20_000),
]

// No two mines' sound entries are alike, so one can't pass for another.
fn sound_entry(level: Level) -> Text {
  json.fill(`{"shoves":[{"strength":?,"ballast":"sand"}],"best":?}`, level.number(), level.number())
}

fn save_with(bad_entry: Str, damaged: [Level]) -> Text {
  entries = Level.all.map(level => {
    entry = if damaged.has(level) { "{bad_entry}" } else { sound_entry(level) }
    `"NAME":ENTRY`.replace("ENTRY", entry).replace("NAME", level.name)
  })

  `{"attempts":{ALL}}`
    .replace("ALL", entries.join(","))
    .replace("SHOVE", `{"strength":9,"ballast":"iron"}`)
}

fn expect_damage(tab: BrowserTab, damaged: [Level]) {
  expect messages(tab).size == 1
  for level in Level.all {
    expect messages(tab)[0].contains(level.title) == damaged.has(level)
  }

  expect listed(tab, :standings) == Level.all.map(level => if damaged.has(level) {
    "{level.chambers} chambers"
  } else {
    "★★★ {level.number().with_noun("shove")}"
  })
}

test "damage of any kind costs just the mines that it's in, through shoves and reloads" {
  set_time_limit(3m)
  kind = each(0..bad_entries.size)
  var rng = random.new(kind), levels = Level.all[..].map(level => level)
  rng.shuffle(edit levels)
  damaged = levels[..1 + kind % 3]
  save = save_with(bad_entries[kind], damaged)
  tab = open_with_save(save)
  expect_damage(tab, damaged)

  // The shove is made in a damaged mine or a sound one, by turns.
  played = levels[if kind % 2 == 0 { 0 } else { 3 }]
  playing.enter(tab, played)
  playing.shove(tab, 24)
  tab.reload()
  expect_damage(tab, damaged)
  expect tab.stored(:local, "progress.unread") == save

  kept = json.decode<Progress>(tab.stored(:local, "progress") else panic("the shove was saved"))
  for level in Level.all {
    var shoves = List<Launch>()
    if not damaged.has(level) {
      shoves.push(Launch { strength: level.number(), ballast: :sand })
    }

    if level == played { shoves.push(Launch { strength: 24, ballast: :empty }) }
    expect kept.logbook(:level(level)).bands == Logbook(level.mine(), shoves: shoves).bands
  }
}

test "a tab that hasn't heard of the damage doesn't save over the other mines" {
  tab = open_game()
  save = save_with("null", [:first_shift])
  tab.store(:local, "progress", save, is_heard: false)
  playing.shove(tab, 24)
  tab.reload()
  expect tally(tab) == "1 of 3 chambers; 1 shove, par 4"
    and tab.stored(:local, "progress.unread") == save
  expect_damage(tab, [:first_shift])
}

// Each of these wild mines has one shove, whose strength is 30 if it's sound and 61 if it isn't.
fn save_with_wild(take saved: Progress, sound: [Str], damaged: [Text]) -> Text {
  for name in sound {
    saved.record(wild(name), Launch { strength: 30, ballast: :empty })
  }

  for name in damaged {
    saved.record(wild(name), Launch { strength: 59, ballast: :iron })
  }

  json.encode(saved).replace(`"strength":59`, `"strength":61`)
}

test "a damaged wild mine is named by its code, and costs no other mine" {
  tab = open_with_save(save_with_wild(playing.with_wins_in([:first_shift]), ["M-8"], ["S-1"]))
  for (name, shown) in [
    ("S-1", "0 of 5 chambers; 0 shoves, par 7"),
    ("M-8", "1 of 7 chambers; 1 shove, par 10"),
  ] {
    tab.visit("/?mine={name}")
    expect messages(tab) == ["The save for S-1 was damaged, so that mine starts afresh."]
    expect tally(tab) == shown and listed(tab, :standings)[0] == "★★★ 3 shoves"
    expect playing.heading(tab) == name
  }

  tab.click("Dismiss")
  tab.reload()
  expect messages(tab).is_empty() and tally(tab) == "1 of 7 chambers; 1 shove, par 10"
}

test "twelve damaged wild mines aren't taken for every mine" {
  tab = open_with_save(save_with_wild(Progress(), [], List.filled_by(12, i => "S-{i + 1}")))
  expect messages(tab) == [
    "The saves for S-1, S-2, S-3, S-4, S-5, S-6, S-7, S-8, S-9, S-10, S-11 and S-12 were damaged, so those mines start afresh.",
  ]
}

test "damage to all of the twelve is damage to every mine only if no wild one is spared" {
  save = save_with("null", Level.all)
  expect messages(open_with_save(save)) == [all_afresh]
  tab = open_with_save(save.replace(`"first_shift"`, `"M-8":{"best":9},"first_shift"`))
  expect messages(tab)[0]
    .ends_with("and The Mother Lode were damaged, so those mines start afresh.")
}

test "the message about an unreadable save is the same after a shove in a wild mine" {
  tab = open_with_save("hello")
  tab.visit("/?mine=M-8")
  playing.shove(tab, 30)
  tab.reload()
  expect messages(tab) == [all_afresh] and tally(tab) == "1 of 7 chambers; 1 shove, par 10"
}

test "an entry under another spelling of a code belongs to no mine" {
  tab = open_with_save(
    `{"attempts":{"m8":null,"M-08":{"shoves":[{"strength":9,"ballast":"iron"}]}}}`
  )
  tab.visit("/?mine=M-8")
  expect messages(tab) == ["Part of the save couldn't be read, so some progress may be missing."]
  expect tally(tab) == "0 of 7 chambers; 0 shoves, par 10"
}

test "damage takes only its own mine off the list, and leaves the rest in their order" {
  var saved = Progress()
  for name in ["S-2", "M-8"] {
    saved.record(wild(name), Launch { strength: 30, ballast: :empty })
  }

  saved.record(wild("S-2"), Launch { strength: 30, ballast: :sand })
  tab = open_with_save(save_with_wild(saved, ["L-5"], ["S-1"]))
  expect listed(tab, :wild_names) == ["L-5", "S-2", "M-8"]
}

test "a save with a notch that doesn't exist is set aside" {
  tab = open_game()
  save = `{"attempts":{"first_shift":{"shoves":[{"strength":NOTCH,"ballast":"empty"}]}}}`
  tab.store(:local, "progress", save.replace("NOTCH", "60"))
  expect playing.colored_notches(tab).size == 25
  tab.store(:local, "progress", save.replace("NOTCH", "61"))
  tab.reload()
  playing.shove(tab, 24)
  expect playing.colored_notches(tab) == playing.notches(20, 28)
}
