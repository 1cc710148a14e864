expect all_launches().size == 180

test "a notch adds less speed to a heavier cart" {
  expect Launch { strength: 20, ballast: :empty }.cart() == Cart { speed: 3000, weight: 120 }
  expect Launch { strength: 20, ballast: :sand }.cart() == Cart { speed: 2310, weight: 200 }
  expect Launch { strength: 20, ballast: :iron }.cart() == Cart { speed: 1830, weight: 320 }
}

test "the speed that a fork goes by rounds down" {
  expect Cart { speed: 2999, weight: 120 }.kmh() == 29
  expect Cart { speed: 3000, weight: 120 }.kmh() == 30
}

test "level track slows a light cart more than a heavy one" {
  // These are the square roots of 9,000,000 less 1,400,000, and less 525,000.
  expect Cart { speed: 3000, weight: 120 }.coast(240, 0)?.speed == 2756
  expect Cart { speed: 3000, weight: 320 }.coast(240, 0)?.speed == 2911
}

test "a cart speeds up downhill, slows uphill, and stalls if it has nothing left at the top" {
  cart = Cart { speed: 2000, weight: 140 }
  expect cart.coast(160, 200)?.speed == 2529
  expect cart.coast(160, -199)?.speed == 126
  expect cart.coast(160, -200) is none
}

test "ore slows a light cart more than a heavy one" {
  expect Cart { speed: 3000, weight: 120 }.scoop(80) == Cart { speed: 1800, weight: 200 }
  expect Cart { speed: 3000, weight: 320 }.scoop(80) == Cart { speed: 2400, weight: 400 }
}

test "a full cart takes no more ore, and loses no speed to it" {
  full = Cart { speed: 3000, weight: 999 }
  expect full.scoop(80) == full
}
