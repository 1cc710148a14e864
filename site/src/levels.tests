import ./rules/logbook { Logbook }

test "every mine can be finished in one shove for each chamber, or fewer" {
  for level in Level.all {
    mine = level.mine()
    expect Logbook(mine, shoves: mine.gems.map(gem => gem.launch)).is_complete()
  }
}

expect Level.first_shift.next() == :long_drop and Level.mother_lode.next() is none
expect [3, 4, 5, 7, 8].map(shoves => Level.first_shift.stars(shoves)) == [3, 3, 2, 2, 1]
