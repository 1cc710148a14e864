// A save holds only launches and scores, under the names of mines and ballasts. It keeps its
// meaning only while those mines stay as players have known them, which is what surveys.txt
// records.
//
// If this fails, a change to the digging, the physics or Stet's random numbers has moved a mine.
// Undo that, or else give the mine a new name in `Level`, so that it starts with no saved shoves
// and no best score. Only then paste in its new survey.
import codec
import sha256
import ./jewels { jewel_in }
import ./levels { Level }
import ./mine_id { MineId }
import ./rules/band { Band }
import ./rules/cart { Ballast, all_launches }
import ./rules/logbook { Logbook }
import ./rules/maze { Place }
import ./rules/mine { Mine }

const recorded: Str = embed "surveys.txt"

fn survey(level: Level) -> List<Text> {
  book = Logbook(level.mine(), shoves: all_launches())
  ["{level.name}: layout {layout(book)}, par {MineId.level(level).par()}"] + routes(book)
}

pub fn layout(book: Logbook) -> Text {
  codec.hex(sha256.sha256(book.mine.maze.places.map(describe_place).join("\n"))[..8])
}

pub fn routes(book: Logbook) -> List<Text> {
  Ballast.all.map(ballast => {
    ranges = book.bands_for(ballast).map(band => describe_band(band, book.mine))
    "{ballast.name}: {ranges.join(", ")}"
  })
}

fn describe_place(place: Place) -> Text {
  kind = match place.feature {
    :rail(_) => "rail"
    :ore(weight, _) => "ore {weight}"
    :fork(split) => "fork {split.threshold}"
    :gap(split) => "gap {split.threshold}"
    :chamber(_) => "chamber"
  }

  "{place.x} {place.y} {kind} to {place.feature.exits().map(to => "{to}").join(" ")}"
}

// A route is written as its turns, with F for fast and s for slow, and then its ending.
fn describe_band(band: Band, mine: Mine) -> Text {
  turns = band.route.filter_map(leg => {
    split = try mine.maze.places[leg.from].feature.split()
    if leg.to == split.fast { "F" } else { "s" }
  })

  last = band.route[band.route.size - 1]
  ending: Text = if last.is_stall {
    "stall before {last.to}"
  } else {
    jewel_in(last.to, mine)?.label else panic("only a chamber ends a line")
  }

  "{band.low}-{band.high} {turns.join("")} {ending}"
}

test "every mine has the layout, the routes and the par that saves were made with" {
  surveys = recorded.split_text("\n\n").list()
  expect surveys.size == Level.all.size
  for i, level in Level.all { expect survey(level).join("\n") == surveys[i].trim() }
}
