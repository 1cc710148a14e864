// Reads back what the page draws, for every notch of every ballast in every mine, and compares it
// with real runs. The ranges and routes that it expects don't come from bands or logbooks.
import colors
import test_tabs { BrowserTab, css }
import ./eyesight { on_screen }
import ./jewels { jewel_in, route_color }
import ./levels { Level }
import ./mine_id { MineId }
import ./playing { load, open_mine }
import ./rules/cart { Ballast, Launch, notches }
import ./rules/logbook { Logbook }
import ./rules/maze { Maze, Route, Run }
import ./rules/mine { Mine }
import ./shapes/dial_face
import ./shapes/point { Point }
import ./shapes/ride { Ride }
import ./shapes/track { Track, position }

with test_tabs

// All the notches that take one route with one ballast.
data Way { ballast: Ballast, strengths: List<Int>, route: Route }

fn all_ways(maze: Maze) -> List<Way> {
  var found = Map<(Ballast, Route), List<Int>>()
  for launch in cart.all_launches() {
    found.get_or_insert((launch.ballast, maze.run(launch).route), []).push(launch.strength)
  }

  found.map((key, strengths) => Way { ballast: key.0, strengths, route: key.1 })
}

fn Way.weakest(self) -> Int { @strengths[0] }

fn Way.strongest(self) -> Int { @strengths[@strengths.size - 1] }

fn Way.launch(self) -> Launch { Launch { strength: @strongest(), ballast: @ballast } }

// "Every mine" here is the twelve and a wild one of each size. The page digs its own, in
// JavaScript.
fn mines() -> List<MineId> {
  Level.all.map(level => MineId.level(level))
    + ["S-1", "M-8", "L-9999"].map(name => playing.wild(name))
}

test "in every mine, a notch that's been found shows its real route, and a dark one shows nothing" {
  set_time_limit(5m)
  (id, half) = (mines()[each(0..mines().size)], each(0, 1))
  mine = id.mine()
  ways = all_ways(mine.maze)

  // Every other way has been found, so that each one's neighbors are dark.
  var found = List<Way>()
  for i in half..ways.size by 2 { found.push(ways[i]) }
  tab = open_mine(id, found.reversed().map(way => way.launch()))
  for ballast in Ballast.all {
    load(tab, ballast)
    expect_ranges(tab, ballast, found)
    for way in ways.filter(way => way.ballast == ballast) {
      if found.has(way) { expect_shown(tab, way, mine) } else { expect_hidden(tab, way) }
    }
  }
}

fn expect_shown(tab: BrowserTab, way: Way, mine: Mine) {
  for strength in way.strengths {
    tab.type("Strength", "{strength}")
    run = mine.maze.run(Launch { strength, ballast: way.ballast })
    expect_ribbon(tab, run, mine.maze)
    expect_speeds(tab, run, mine.maze)
    expect_headline(tab, way, mine)
  }

  expect tab.attribute(css(".bracket"), "d") == dial_face.bracket(way.weakest(), way.strongest())
}

// A dark range's ends are where a neighbor's route could spill over.
fn expect_hidden(tab: BrowserTab, way: Way) {
  for strength in [way.weakest(), way.strongest()] {
    tab.type("Strength", "{strength}")
    expect tab.count(css(".untried[data-notch='{strength}']")) == 1
    expect tab.count(
      css(".chosen, .bracket, .speed-tag, .report li, .ranges [aria-current='true']")
    ) == 0
  }
}

// The dial and the map have the ways of the ballast that's loaded, and each strip has its own.
fn expect_ranges(tab: BrowserTab, loaded: Ballast, found: [Way]) {
  on_dial = found.filter(way => way.ballast == loaded)
  expect tab.count(css(".notch")) == notches and tab.count(css(".ribbon")) == on_dial.size
  expect playing.colored_notches(tab) == on_dial.flat_map(way => way.strengths)
  for way in on_dial {
    expect tab.count(css("g:has(> [data-notch='{way.weakest()}']) > .colored"))
      == way.strengths.size
  }

  expect tab.count(css(".strip rect")) == found.size
  for way in found { expect tab.count(css(way.on_strip())) == 1 }
}

fn Way.on_strip(self) -> Text {
  ".strip-{@ballast.name} rect[x='{@weakest()}'][width='{@strengths.size}']"
}

fn distance_to(line: [Point], to: Point) -> F64 {
  line.map(point => (point.x - to.x).hypot(point.y - to.y)).min() else panic("the line is empty")
}

fn expect_ribbon(tab: BrowserTab, run: Run, maze: Maze) {
  (ribbon, route) = (playing.bright_ribbon(tab), run.route)

  // A ribbon keeps one height above the rails, which shows at the spring.
  reach = distance_to(ribbon[..1], position(maze.places[0])) + 1.0
  expect reach < 40.0
  passed = maze.places.filter(place => {
    distance_to(ribbon, if place.feature is :gap(_) { track.lip(place) } else { position(place) })
      < reach
  })

  expect passed[1..] == route.filter(leg => not leg.is_stall).map(leg => maze.places[leg.to])

  last = route[route.size - 1]
  expect distance_to(Track(maze, last.from, last.to).points(200), ribbon[ribbon.size - 1]) < reach
  expect (tab.count(css(".chosen .stall")) == 1) == last.is_stall

  // It stays at that height over this notch's own cart, through each jump and to where it stops.
  poses = Ride(run, maze).poses
  expect ribbon.size == poses.size
  for i, pose in poses {
    expect reach - 2.0 < distance_to(ribbon[i..i + 1], pose.at) < reach
  }
}

fn expect_speeds(tab: BrowserTab, run: Run, maze: Maze) {
  var tags = List<Text>()
  for i, leg in run.route {
    sign = maze.places[leg.from].feature.split()?.threshold else continue
    kmh = run.carts[i].kmh()
    tags.push(if kmh < sign { "{kmh} < {sign}" } else { "{kmh} ≥ {sign}" })
  }

  expect tab.texts(css(".speed-tag")) == tags
}

fn expect_headline(tab: BrowserTab, way: Way, mine: Mine) {
  expect tab.texts(css(".headline")) == [way.words(mine)]
  expect playing.marked_rows(tab) == [way.words(mine)]
}

fn Way.words(self, mine: Mine) -> Text {
  range = if @strengths.size == 1 {
    "Notch {@weakest()}"
  } else {
    "Notches {@weakest()}–{@strongest()}"
  }

  events = @route.filter_map(leg => if leg.is_stall {
    some("a stall")
  } else {
    jewel_in(leg.to, mine)?.label
  })

  "{range}: {events.join(", then ")}"
}

// A channel that falls halfway, as Turquoise's red does at 25.5, may be rounded either way.
fn rounds_alike(one: colors.Color, other: colors.Color) -> Bool {
  channels = [(one.red(), other.red()), (one.green(), other.green()), (one.blue(), other.blue())]
  channels.all(((a, b)) => (Int(a) - Int(b)).abs() <= 1)
}

test "in every mine, a route's notches, strip, row and ribbon all have the route's color" {
  set_time_limit(5m)
  id = mines()[each(0..mines().size)]
  ways = all_ways(id.mine().maze)
  shoves = ways.reversed().map(way => way.launch())
  book = Logbook(id.mine(), shoves: shoves)
  tab = open_mine(id, shoves)
  for way in ways {
    if way.weakest() == 1 { load(tab, way.ballast) }
    tab.type("Strength", "{way.weakest()}")
    in_row = ".ranges [aria-current='true'] rect"
    for drawn in ["[data-notch='{way.weakest()}']", ".chosen", way.on_strip(), in_row] {
      expect rounds_alike(playing.tint_of(tab, drawn), on_screen(route_color(way.route, book)))
    }
  }
}

test "in every mine, each sign, heap and chamber is labeled where the rules have it" {
  set_time_limit(2m)
  id = mines()[each(0..mines().size)]
  mine = id.mine()
  tab = open_mine(id, [])
  for at, place in mine.maze.places {
    label: Text = match place.feature {
      :rail(_) => ""
      :ore(weight, _) => "+{weight} kg"
      :fork(split) | :gap(split) => "{split.threshold}"
      :chamber(_) => jewel_in(at, mine)?.label else panic("every chamber has a gem")
    }

    fixture = ".map > g[transform='translate({place.x} {place.y})']"
    expect tab.texts(css("{fixture} text")).join("") == label
    if place.feature is :fork(split) {
      offset = playing.translation_of(tab, "{fixture} .arrow:first-of-type")
      arrow = position(place).shifted(offset.x, offset.y)
      expect distance_to(Track(mine.maze, at, split.fast).points(200), arrow) < 2.0
    }
  }
}

test "in every mine, the marks and the list show just the known ranges of their own ballast" {
  set_time_limit(5m)
  (id, skipped) = (mines()[each(0..mines().size)], each(0..3))
  mine = id.mine()

  // Every third way is left dark, so some known ranges touch, and some lie beside dark ones.
  var found = List<Way>()
  for i, way in all_ways(mine.maze) {
    if i % 3 != skipped { found.push(way) }
  }

  tab = open_mine(id, found.reversed().map(way => way.launch()))
  for ballast in Ballast.all {
    ways = found.filter(way => way.ballast == ballast)
    stalls = ways
      .filter(way => way.route[way.route.size - 1].is_stall)
      .map(way => (way.weakest(), way.strongest()))
    known = ways.flat_map(way => way.strengths)
    dividers = ways.map(way => way.strongest()).filter(notch => known.has(notch + 1))
    playing.expect_dividers(tab, ".strip-{ballast.name}", dividers)
    playing.expect_striped_bars(tab, ".strip-{ballast.name}", stalls)
    load(tab, ballast)
    playing.expect_dividers(tab, ".face", dividers)
    playing.expect_striped_dial(tab, stalls)
    playing.expect_striped_bars(tab, ".ranges", stalls)
    expect playing.rows(tab) == ways.map(way => way.words(mine))
  }
}

test "in every mine, mph changes only the speeds, which are true and agree with the route" {
  set_time_limit(5m)
  id = mines()[each(0..mines().size)]
  maze = id.mine().maze
  ways = all_ways(maze)
  tab = open_mine(id, ways.map(way => way.launch()))
  in_kmh = all_but_speeds(tab)
  tab.click("mph")
  expect all_but_speeds(tab) == in_kmh

  var signs = Map<Int, Int>()
  for at, place in maze.places {
    threshold = place.feature.split()?.threshold else continue
    [sign] = numbers_in(tab.texts(css(".map > g[transform='translate({place.x} {place.y})']"))[0])
      else panic("a sign has one number")
    expect_mph(sign, threshold * 100)
    signs[at] = sign
  }

  // A range's ends are where a cart is closest to a sign's speed.
  for way in ways {
    if way.weakest() == 1 { load(tab, way.ballast) }
    for strength in [way.weakest(), way.strongest()] {
      tab.type("Strength", "{strength}")
      expect_run_in_mph(tab, maze.run(Launch { strength, ballast: way.ballast }), maze, signs)
    }

    expect_headline(tab, way, id.mine())
  }
}

fn all_but_speeds(tab: BrowserTab) -> List<Text> {
  tab.texts(css(".tally, .notice, .headline, .ranges button, .ballasts button, .map .label"))
    + playing.bright_ribbon(tab).map(point => point.svg())
    + playing.colored_notches(tab).map(notch => "{notch}")
    + [tab.value("Strength"), tab.stored(:local, "progress") else panic("there's a save")]
}

fn numbers_in(text: Str) -> List<Int> { text.split(' ').list().filter_map(word => word.to_int()) }

fn expect_mph(shown: Int, hundredths_of_kmh: Int) {
  expect (F64(shown) - F64(hundredths_of_kmh) / 160.9344).abs() < 1.0
}

// `signs` has the number that the map shows at each fork and gap.
fn expect_run_in_mph(tab: BrowserTab, run: Run, maze: Maze, signs: Map<Int, Int>) {
  expect_mph(numbers_in(tab.texts(css(".face .speed"))[0])[0], run.carts[0].speed)
  var lines = tab.texts(css(".report li")), tags = List<Text>()
  for i, leg in run.route {
    feature = maze.places[leg.from].feature
    if feature is :rail(_) { continue }
    line = lines.remove(0)
    speed = numbers_in(line).last() else panic("every line has a speed")
    expect line.ends_with(" {speed} mph")
    expect_mph(speed, run.carts[i].speed)
    split = feature.split() else continue
    sign = signs.get(leg.from) else panic("every split has a sign")
    expect numbers_in(line) == [sign, speed] and (speed >= sign) == (leg.to == split.fast)
    tags.push(if speed < sign { "{speed} < {sign}" } else { "{speed} ≥ {sign}" })
  }

  expect lines.is_empty() and tab.texts(css(".speed-tag")) == tags
}
