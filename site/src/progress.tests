import random
import ./rules/cart { all_launches }
import ./rules/maze { Route }
import ./rules/samples { empty_at }

test "starting over wipes one mine's shoves, and nothing else" {
  var progress = Progress()
  for strength in [19, 10, 24, 50] { progress.record(:level(:first_shift), empty_at(strength)) }
  progress.record(:level(:long_drop), empty_at(3))
  progress.start_over(:level(:first_shift))
  expect progress.logbook(:level(:first_shift)).bands.is_empty()
    and progress.best(:level(:first_shift)) == 4
  expect progress.shoves(:level(:long_drop)) == [empty_at(3)]
    and progress.best(:level(:long_drop)) is none
}

// A plain model of one mine's score, which knows nothing of bands or logbooks.
data Tally {
  seen: List<(Text, Route)> = [],
  visited: Set<Int> = Set(),
  score: Int = 0,
  best: Int? = none,
  // This is every shove that has ever counted, whether or not it was wiped since.
  spent: Int = 0,
  first: Int? = none,
}

fn Tally.shove(edit self, id: MineId, launch: Launch) {
  maze = id.mine().maze
  route = maze.run(launch).route
  outcome: (Text, Route) = (launch.ballast.name, route)
  if @visited.size == id.chambers() or @seen.has(outcome) { return }
  @seen.push(outcome)
  @score += 1
  @spent += 1
  for leg in route {
    if maze.is_chamber(leg.to) and not leg.is_stall { @visited.add(leg.to) }
  }

  if @visited.size < id.chambers() { return }
  if @best is none and id is :wild(_) { @first = @spent }
  if @score < (@best else Int.max_value()) { @best = @score }
}

test "a long game that's saved after every step scores as a plain tally does" {
  set_time_limit(2m)
  var rng = random.new(each(1..=4))
  mines: List<MineId> = [
    :level(:first_shift),
    :level(:long_drop),
    :wild(Code { size: :small, number: 1 }),
    :wild(Code { size: :small, number: 11 }),
  ]

  var progress = Progress(), tallies = List.filled(mines.size, Tally {})
  for _ in 0..800 {
    played = rng.below(tallies.size)
    if rng.below(12) == 0 {
      progress.start_over(mines[played])
      tallies[played] = Tally { ..tallies[played], seen: [], visited: Set(), score: 0 }
    } else {
      // A wild mine has chambers that blind luck seldom finds, so some shoves are aimed.
      aimed = mines[played].mine().gems.map(gem => gem.launch)
      launch = rng.choice(if rng.below(3) == 0 { aimed } else { all_launches() })
        else panic("there are launches")
      progress.record(mines[played], launch)
      tallies[played].shove(mines[played], launch)
    }

    save = json.encode(progress)
    expect look_through(json.parse(save).root())?.has_unread_part == false
    progress = Progress.read_intact(save) else panic("play damaged the save")
    for i, tally in tallies {
      expect progress.logbook(mines[i]).score() == tally.score
      expect progress.best(mines[i]) == tally.best and progress.first(mines[i]) == tally.first
    }
  }

  // The game has to be long enough for each mine to be finished.
  expect tallies.all(tally => tally.best is not none)
}
