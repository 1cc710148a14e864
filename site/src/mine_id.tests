test "par earns three stars, one more shove for each chamber two, and any finish one" {
  expect [3, 4, 5, 7, 8].map(shoves => MineId.level(:first_shift).stars(shoves)) == [3, 3, 2, 2, 1]
}
