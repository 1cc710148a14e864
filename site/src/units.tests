test "in mph, a sign rounds up" {
  // These are 17.40, 22.99, 10.56 and 24.85 mph.
  expect [28, 37, 17, 40].map(threshold => Unit.mph.sign(threshold)) == [18, 23, 11, 25]
  expect Unit.mph.sign(0) == 0 and Unit.mph.sign(99) == 62
}

test "in mph, a speed rounds down from its exact figure, and not from whole km/h" {
  // 6.71 km/h is 4.17 mph, where 6 km/h would be 3.73.
  expect Unit.mph.reading(671) == 4
  expect Unit.mph.reading(160) == 0 and Unit.mph.reading(161) == 1
  expect Unit.mph.reading(0) == 0 and Unit.mph.reading(9900) == 61
}

test "in mph, a cart that's exactly at a threshold reads as its sign, and a slower one as less" {
  expect Unit.mph.reading(2799, threshold: 28) == 17
  expect Unit.mph.reading(2800, threshold: 28) == 18 and Unit.mph.reading(2800) == 17
  expect Unit.mph.reading(5900, threshold: 28) == 36
}

test "in km/h, a sign is its threshold, and a speed rounds down whatever the sign" {
  expect Unit.kmh.sign(28) == 28
  expect Unit.kmh.reading(2799, threshold: 28) == 27 and Unit.kmh.reading(2999, threshold: 28) == 29
}
