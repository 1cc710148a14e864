// What fits on phones and tablets. test/windows.mjs has smaller windows, and large text.
import json
import test_tabs { BrowserTab, css, wait }
import ./jewels { jewels_on }
import ./levels { Level }
import ./playing { open_game }
import ./rules/cart { Launch, all_launches }

with test_tabs

test "on a phone, the map and the Shove button are on the screen together" {
  tab = open_game()
  playing.enter(tab, :old_workings)
  for (width, height) in [(360, 740), (740, 360)] {
    tab.resize(width, height)
    button = tab.bounding_box("Shove")
    expect button.y + button.height <= F64(height) and not tab.overflows_horizontally(css("html"))
  }
}

// These are what a browser leaves for the page, on phones and tablets held each way.
const screens: List<(Int, Int)> = [
  (320, 568), (360, 560), (375, 553), (390, 664), (412, 780), (430, 740), (500, 620), (600, 800),
  (768, 950), (500, 480), (568, 320), (667, 331), (740, 300), (844, 340), (1024, 690),
]

// The list of ranges may run on below the screen.
fn expect_fit(tab: BrowserTab) {
  for (width, height) in screens {
    tab.resize(width, height)
    expect not tab.overflows_horizontally(css("html"))
    expect tab.bounding_box(css(".viewport")).height >= 140.0
    expect tab.bounding_box(css(".map")).width >= 220.0
    for box in tab.bounding_boxes(css("button:not(.ranges *), .face, .tally, .notice > *")) {
      expect 0.0 <= box.x and box.x + box.width <= F64(width)
      expect 0.0 <= box.y and box.y + box.height <= F64(height)
    }

    notice = tab.bounding_box(css(".notice"))
    for box in tab.bounding_boxes(css(".notice > *")) {
      expect notice.y <= box.y and box.y + box.height <= notice.y + notice.height
    }
  }
}

test "on any small screen, the map, the notice and every control fit without scrolling" {
  set_time_limit(2m)

  // The first mine has the longest advice, and The Old Workings has the longest name.
  tab = open_game()
  expect_fit(tab)

  // A win has the Next mine button until every mine is finished, and then it has the ending.
  for (level, wins) in [(Level.old_workings, 11), (:old_workings, 12), (:mother_lode, 12)] {
    tab.store(:local, "progress", json.encode(playing.with_wins_in(Level.all[..wins])))
    playing.enter(tab, level)
    expect tab.count(css(".won")) == 1 and tab.is_visible("Next mine") == (wins == 11)
    expect_fit(tab)
  }
}

test "on any small screen, the longest list takes no room from the map, and its end can be reached" {
  set_time_limit(2m)
  tab = playing.open_mine(
    :level(:bat_hollow),
    all_launches().filter(launch => launch.ballast == :sand),
  )
  for (width, height) in screens {
    tab.resize(width, height)
    playing.load(tab, :empty)
    without_list = tab.bounding_box(css(".viewport"))
    playing.load(tab, :sand)
    expect tab.bounding_box(css(".viewport")).height == without_list.height
    tab.click("Notches 46–60: Amber")
    expect tab.value("Strength") == "46" and not tab.overflows_horizontally(css("html, .panel"))
    tab.click("Weaker")
  }
}

test "on any small screen, the longest message about damage covers no control" {
  set_time_limit(2m)
  tab = open_game()
  entries = Level.all[1..].map(level => "{json.quote(level.name)}:null")
  tab.store(:local, "progress", "\{\"attempts\":\{{entries.join(",")}}}")
  expect_fit(tab)
  for (width, height) in screens {
    tab.resize(width, height)
    message = tab.bounding_box(css(".damage"))
    for box in tab.bounding_boxes(css("button:not(.damage *), .face, .tally, .notice")) {
      expect not box.overlaps(message)
    }
  }
}

test "on any small screen, the message about an unknown name fits beside one about damage" {
  set_time_limit(2m)
  tab = open_game()
  tab.store(:local, "progress", `{"attempts":{"long_drop":null},"note":1}`)
  expect tab.count(css("[role='alert']")) == 2
  expect_fit(tab)
}

// This has a best score of 10 in L-9999, a first score of 22, and the shoves that are given.
fn wild_save(shoves: [Launch]) -> Text {
  made = shoves.map(one => json.fill(`{"strength":?,"ballast":?}`, one.strength, one.ballast.name))
  save = `{"attempts":{"L-9999":{"best":10,"first":22,"shoves":[MADE]}}}`
  save.replace("MADE", made.join(","))
}

test "on any small screen, a wild mine's controls and scores fit, and no message covers them" {
  set_time_limit(5m)
  mine = playing.wild("L-9999").mine()
  misses = all_launches().filter(launch => jewels_on(mine.maze.run(launch).route, mine).is_empty())
  (shoves, shown) =
    each((misses[..0], ".scores"), (misses[..], ".hint"), (all_launches()[..], ".won"))
  tab = playing.open_with_save(wild_save(shoves), address: "/?mine=L-9999")
  tab.visit("/?mine=L-0")
  expect tab.count(css(shown)) == 1 and tab.count(css(".bad-link")) == 1
  expect_fit(tab)
  for (width, height) in screens {
    tab.resize(width, height)
    tab.click("Share")
    wait(1s)
    for box in tab.bounding_boxes(
      css("button:not(.messages *, .toast *), .face, .tally, .notice")
    ) {
      expect tab.bounding_boxes(css(".bad-link, .toast")).all(message => not box.overlaps(message))
    }

    wait(4s)
  }
}

test "on any small screen, the ways into a wild mine fit across the list" {
  set_time_limit(2m)
  tab = playing.open_with_save(wild_save([]), address: "/?mine=L-9999")
  playing.type_code(tab, "nonsense")
  for (width, height) in screens {
    tab.resize(width, height)
    expect not tab.overflows_horizontally(css("html, dialog, .mine, .ways-in"))
  }
}

const page_styles: Str = embed "app.css"
const panel_styles: Str = embed "views/panel.css"
const top_bar_styles: Str = embed "views/top_bar.css"

test "the style sheets agree on when the panel goes under the map" {
  (map, upright) = ("220px", "(max-width: 66rem) and (orientation: portrait)")
  side_by_side = "calc({map} + 16rem)"
  expect page_styles.contains("--least-map-width: {map};")
  expect page_styles.contains("@media {upright}, (width < {side_by_side}) ")
  expect page_styles.contains("(width >= {side_by_side})")
  expect panel_styles.contains("@media {upright}, (width < {side_by_side}),")
  expect top_bar_styles.contains("(width < {side_by_side})")
}
