import ./rules/cart { Ballast, all_launches }
import ./rules/logbook { Logbook }

test "every mine can be finished in one shove for each chamber, or fewer" {
  for level in Level.all {
    mine = level.mine()
    expect Logbook(mine, shoves: mine.gems.map(gem => gem.launch)).is_complete()
  }
}

test "the mines are as their advice says" {
  places = Level.crooked_seam.mine().maze.places
  splits = places.filter_map(place => place.feature.split())
  expect splits.any(split => places[split.fast].y > places[split.slow].y)

  bands = Logbook(Level.needles_eye.mine(), shoves: all_launches()).bands
  expect bands.any(band => band.high - band.low < 3)

  for level in Level.all {
    one_will_do = Ballast.all.any(ballast => {
      Logbook(level.mine(), shoves: all_launches().filter(one => one.ballast == ballast))
        .is_complete()
    })

    expect one_will_do == (level.number() < 4)
  }
}
