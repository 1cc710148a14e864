// What a player has found out about one mine.
import ./band { Band, is_exact, route_of }
import ./cart { Ballast, Launch }
import ./maze { visits }
import ./mine { Gem, Mine }

// There's one band for each shove that wasn't a replay, and the dial is colored from nothing else.
pub type Logbook { pub readonly mine: Mine, pub readonly bands: List<Band> }
  claim every band in @bands { is_exact(band, @mine.maze) }

pub fn Logbook.new(take mine: Mine, shoves: [Launch] = []) -> Logbook {
  var book = Logbook { mine, bands: [] }
  for launch in shoves { book.record(launch) }
  book
}

// A shove on a notch that's already colored is a replay, and doesn't count.
pub fn Logbook.record(edit self, launch: Launch) {
  claim @knows(launch) and identical(@mine, old @mine)
  claim @bands.size == old @bands.size + (if old @knows(launch) { 0 } else { 1 })
  claim every i, band in old @bands { @bands[i] == band }

  if not @knows(launch) { @bands.push(Band.around(launch, @mine.maze)) }
}

pub fn Logbook.knows(self, launch: Launch) -> Bool { @bands.any(band => band.has(launch)) }

// The route that this gives for a colored notch is the one that a shove there would take.
pub fn Logbook.band_at(self, launch: Launch) -> Band? {
  claim (result is not none) == @knows(launch)
  claim if result is some(band) {
    band.route == route_of(@mine.maze, launch.strength, launch.ballast)
  }

  @bands.first_where(band => band.has(launch))
}

// The bands come in the order that they have on the dial.
pub fn Logbook.bands_for(self, ballast: Ballast) -> List<Band> {
  claim is_permutation(result, @bands.filter(band => band.ballast == ballast))

  @bands.filter(band => band.ballast == ballast).sorted_by(band => band.low)
}

pub fn Logbook.has_visited(self, at: Int) -> Bool { @bands.any(band => visits(band.route, at)) }

pub fn Logbook.missing_gems(self) -> List<Gem> {
  @mine.gems.filter(gem => not @has_visited(gem.chamber))
}

pub fn Logbook.is_complete(self) -> Bool {
  claim result == every at in 0..@mine.maze.places.size {
    if @mine.maze.is_chamber(at) { @has_visited(at) }
  }

  @mine.gems.all(gem => @has_visited(gem.chamber))
}

// This counts shoves, up to the one that visited the last chamber. Exploring after that is free.
pub fn Logbook.score(self) -> Int {
  if @is_complete() { @latest_find() } else { @bands.size }
}

// The number of the latest shove that visited a new chamber, or 0 if none has.
pub fn Logbook.latest_find(self) -> Int {
  finds = @mine.gems.filter_map(gem => @bands.find_where(band => visits(band.route, gem.chamber)))
  finds.max().map(last => last + 1) else 0
}
