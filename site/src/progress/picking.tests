import ../rules/samples { empty_at }

test "a new mine is any of its size with no progress, or any at all if there's none" {
  codes = all_codes(:small)
  var progress = Progress {
    attempts: Map.of(codes[3..], code => (code.name(), Attempt { shoves: [empty_at(30)] })),
  }

  // Damage leaves no progress, and starting over does.
  progress.attempts["S-3"] = after_damage
  progress.start_over(:wild(codes[3]))
  expect progress.new_codes(:small) == codes[..3]
  for code in codes[..3] { progress.record(:wild(code), empty_at(30)) }
  expect progress.new_codes(:small) == codes and progress.new_codes(:large) == all_codes(:large)
}
