fn sample() -> Terms {
  Terms {
    tiers: [Tier { min_items: 2, percent: 10 }, Tier { min_items: 4, percent: 100 }],
    bands: [Band { max_grams: 500, price: 4 }, Band { max_grams: 2_000, price: 6.5 }],
  }
}

test "a band includes its own weight, and nothing ships beyond the last" {
  expect sample().bill(1, 10, 500)?.total == 14
  expect sample().bill(1, 10, 501)?.total == 16.5
  expect sample().bill(1, 10, 2_000)?.total == 16.5
  expect sample().bill(1, 10, 2_001) is none
  expect Terms {}.bill(1, 10, 1) is none
}

test "the highest tier that's reached applies, and not to shipping" {
  expect sample().bill(2, 20, 1) == Bill { subtotal: 20, discount: 2, shipping: 4, total: 22 }
  expect sample().bill(3, 20, 1)?.total == 22
  expect sample().bill(4, 20, 1)?.total == 4
}

test "a discount is rounded to the nearest cent, and half a cent goes to the shopper" {
  expect sample().bill(2, 10.04, 1)?.discount == 1
  expect sample().bill(2, 10.05, 1)?.discount == 1.01
}
