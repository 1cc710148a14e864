import ./rules/logbook { Logbook }

test "every mine can be finished in one shove for each chamber, or fewer" {
  for level in Level.all {
    mine = level.mine()
    expect Logbook(mine, shoves: mine.gems.map(gem => gem.launch)).is_complete()
  }
}

expect Level.first_shift.next() == :long_drop and Level.mother_lode.next() is none
