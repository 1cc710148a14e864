import random
import ./rules/cart { Strength, all_launches }
import ./rules/maze { Route }

fn empty_at(strength: Strength) -> Launch { Launch { strength, ballast: :empty } }

test "starting over wipes one mine's shoves, and nothing else" {
  var progress = Progress()
  for strength in [19, 10, 24, 50] { progress.record(:level(:first_shift), empty_at(strength)) }
  progress.record(:level(:long_drop), empty_at(3))
  progress.start_over(:level(:first_shift))
  expect progress.logbook(:level(:first_shift)).bands.is_empty()
    and progress.best(:level(:first_shift)) == 4
  expect progress.shoves(:level(:long_drop)) == [empty_at(3)]
    and progress.best(:level(:long_drop)) is none
}

// A plain model of one mine's score, which knows nothing of bands or logbooks.
data Tally {
  seen: List<(Text, Route)> = [],
  visited: Set<Int> = Set(),
  score: Int = 0,
  best: Int? = none,
}

fn Tally.shove(edit self, level: Level, launch: Launch) {
  maze = level.mine().maze
  route = maze.run(launch).route
  outcome: (Text, Route) = (launch.ballast.name, route)
  if @visited.size == level.chambers or @seen.has(outcome) { return }
  @seen.push(outcome)
  @score += 1
  for leg in route {
    if maze.is_chamber(leg.to) and not leg.is_stall { @visited.add(leg.to) }
  }

  if @visited.size == level.chambers and @score < (@best else Int.max_value()) { @best = @score }
}

test "a long game that's saved after every step scores as a plain tally does" {
  var rng = random.new(each(1..=4))
  var progress = Progress(), tallies = List.filled(2, Tally {})
  for _ in 0..240 {
    played = rng.below(tallies.size)
    if rng.below(12) == 0 {
      progress.start_over(:level(Level.all[played]))
      tallies[played] = Tally { best: tallies[played].best }
    } else {
      launch = rng.choice(all_launches()) else panic("there are launches")
      progress.record(:level(Level.all[played]), launch)
      tallies[played].shove(Level.all[played], launch)
    }

    progress = json.decode<Progress>(json.encode(progress))
    for i, tally in tallies {
      expect progress.logbook(:level(Level.all[i])).score() == tally.score
      expect progress.best(:level(Level.all[i])) == tally.best
    }
  }

  // The game has to be long enough for each mine to be finished.
  expect tallies.all(tally => tally.best is not none)
}
