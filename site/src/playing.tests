// Helpers for the page tests.
//
// The answers that those tests expect for the first mine were worked out apart from this code.
// With an empty cart, they are:
//
//     1–6    stalls short of the Sapphire      20–28  Emerald, by the lower fork
//     7–18   Sapphire                          29–35  Emerald, by dropping through the gap
//     19     stalls short of the Emerald       36–60  Ruby
import colors
import json
import random
import test_tabs { BrowserTab, css, open_tab, wait }
import ./code { Code }
import ./levels { Level }
import ./mine_id { MineId }
import ./progress { Progress }
import ./rules/cart { Ballast, Launch, all_launches }
import ./rules/logbook { Logbook }
import ./shapes/point { Point }

// Opening the page.

// Sound makes a test far slower, so only sound.tests plays with it.
pub fn open_game(address: Str = "/", browser: Str = "tab") -> BrowserTab {
  tab = open_tab(address, browser: browser)
  if tab.is_visible("Mute") { tab.click("Mute") }
  tab
}

// The page loads with this text as its save.
pub fn open_with_save(save: Str, address: Str = "/") -> BrowserTab {
  tab = open_game(address: address)
  tab.store(:local, "progress", save)
  tab.reload()
  tab
}

// The page loads in this mine, with these shoves saved. That's much quicker than making them.
pub fn open_mine(id: MineId, shoves: [Launch]) -> BrowserTab {
  var saved = Progress()
  for launch in shoves { saved.record(id, launch) }
  tab = open_game()
  tab.store(:local, "progress", json.encode(saved))
  tab.store(:local, "level", json.encode(id.name()))
  tab.reload()
  tab
}

// Mines, shoves and saves to play with.

pub fn wild(name: Str) -> MineId { :wild(Code.read(name) else panic("not a code: {name}")) }

pub fn with_wins_in(levels: [Level]) -> Progress {
  var saved = Progress()
  for level in levels {
    for gem in level.mine().gems { saved.record(:level(level), gem.launch) }
  }

  saved
}

// These shoves finish the mine with the last of them, and none is a replay.
pub fn way_to_finish(id: MineId, shoves: Int) -> List<Launch> {
  mine = id.mine()
  var rng = random.new(1)
  loop {
    launches = rng.sample(all_launches(), shoves)
    book = Logbook(mine, shoves: launches)
    if book.is_complete() and book.score() == shoves { return launches }
  }
}

pub fn notches(low: Int, high: Int) -> List<Int> { List.filled_by(high - low + 1, i => low + i) }

// What a player does.

pub fn load(tab: BrowserTab, ballast: Ballast) { tab.click("{ballast.label}, {ballast.weight} kg") }

pub fn shove(tab: BrowserTab, strength: Int) {
  tab.type("Strength", "{strength}")
  tab.click(css("#shove"))
  wait(600ms)
  tab.click("Skip")
}

pub fn make(tab: BrowserTab, launches: [Launch]) {
  for launch in launches {
    load(tab, launch.ballast)
    shove(tab, launch.strength)
  }
}

pub fn win(tab: BrowserTab, level: Level) { make(tab, level.mine().gems.map(gem => gem.launch)) }

pub fn start_over(tab: BrowserTab) {
  for label in ["Start over", "Wipe the dial"] { tab.click(label) }
}

pub fn enter(tab: BrowserTab, level: Level) {
  tab.click(css(".level"))
  tab.click(css(".mine-{level.name}"))
}

pub fn type_code(tab: BrowserTab, typed: Str) {
  tab.click(css(".level"))
  tab.type("Code", typed)
  tab.click("Open")
}

// Reading the page's words.

pub fn heading(tab: BrowserTab) -> Text { tab.texts(css(".level"))[0] }

pub fn tally(tab: BrowserTab) -> Text { tab.texts(css(".tally span")).join("; ") }

pub fn loaded(tab: BrowserTab) -> Text {
  tab.texts(css(".ballasts [aria-pressed='true'] strong")).join(" and ")
}

pub fn messages(tab: BrowserTab) -> List<Text> { tab.texts(css(".messages p")) }

// A standing is what the list of mines says under a mine's name.
pub table Listing | selector: Str {
  standings       | ".mines:not(.recent) small"
  wild_names      | ".recent strong"
  wild_standings  | ".recent small"
}

// Opens the list of mines, reads it and closes it again.
pub fn listed(tab: BrowserTab, listing: Listing) -> List<Text> {
  tab.click(css(".level"))
  found = tab.texts(css(listing.selector))
  tab.click("Close")
  found
}

pub fn rows(tab: BrowserTab) -> List<Text> { tab.texts(css(".ranges button")) }

// A row is marked both for a screen reader and by an arrow.
pub fn marked_rows(tab: BrowserTab) -> List<Text> {
  marked = tab.texts(css(".ranges [aria-current='true']"))
  expect tab.texts(css(".ranges button:has(> svg:not(.swatch))")) == marked
  marked
}

// Reading its drawings.

pub fn colored_notches(tab: BrowserTab) -> List<Int> {
  notches(1, 60).filter(notch => tab.count(css(".notch.colored[data-notch='{notch}']")) == 1)
}

// A divider follows just these notches, on the dial's ".face" or on a strip.
pub fn expect_dividers(tab: BrowserTab, drawing: Str, after: [Int]) {
  expect tab.count(css("{drawing} .divider")) == after.size
  for notch in after {
    expect tab.count(css("{drawing} .divider[data-after='{notch}']")) == 1
  }
}

// Just these ranges, each from its lowest notch to its highest, are drawn as stalls.
pub fn expect_striped_dial(tab: BrowserTab, ranges: [(Int, Int)]) {
  striped = ranges.flat_map(((low, high)) => notches(low, high))
  expect tab.count(css(".face .striped")) == striped.size
  for notch in striped { expect tab.count(css(".striped[data-notch='{notch}']")) == 1 }
}

pub fn expect_striped_bars(tab: BrowserTab, within: Str, ranges: [(Int, Int)]) {
  expect tab.count(css("{within} .stripes")) == ranges.size
  for (low, high) in ranges {
    expect tab.count(css("{within} .stripes[d^='M{low} '][d$='h{high - low + 1}']")) == 1
  }
}

// The color that a `Tinted` gives to this child of it.
pub fn tint_of(tab: BrowserTab, child: Str) -> colors.Color {
  style = tab.attribute(css("g:has(> :is({child}))"), "style") else panic("{child} has no tint")
  colors.parse(style.replace("color: ", "").replace(";", "")) else panic("not a color: {style}")
}

pub fn bright_ribbon(tab: BrowserTab) -> List<Point> {
  path = tab.attribute(css(".chosen .lane"), "d") else panic("no route is shown")
  path[1..].split('L').list().map(point => read_point(point))
}

pub fn translation_of(tab: BrowserTab, selector: Str) -> Point {
  transform = tab.attribute(css(selector), "transform") else panic("{selector} isn't moved")
  read_point(transform.cut(')').0.replace("translate(", ""))
}

pub fn read_point(text: Str) -> Point {
  [x, y] = text.split(' ').list().filter_map(word => word.to_float()) else panic("not a point")
  Point(x, y)
}
