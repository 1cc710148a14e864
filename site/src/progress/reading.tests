test "the message about damage lists its mines in a sentence" {
  save = `{"attempts":{"fools_gold":null,"first_shift":null,"pay_dirt":null}}`
  expect Progress.salvage(save).damage_message()
    == "The saves for First Shift, Pay Dirt and Fool's Gold were damaged, so those mines start afresh."
}
