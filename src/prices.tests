const sample = Counts {
  misses: 1,
  faults: 2,
  zeroed: 3,
  copied: 4,
  page_ins: 5,
  page_outs: 6,
  evictions: 7,
  promotions: 8,
}

test "each charge is paid at its default price, unless another was chosen" {
  expect Charge.all.map(charge => Prices {}.cost_of(charge, sample))
    == [30, 4000, 1500, 4000, 550_000]
  expect Prices {}.total(sample) == 559_530
  expect Prices { chosen: [(:transfer, 0), (:miss, 7)] }.total(sample) == 9507
}

test "a cost that's too large for 64 bits is still exact" {
  prices = Prices { chosen: [(:transfer, 100_000_000), (:miss, 1)] }
  expect "{prices.total(Counts { misses: 1, page_ins: 1_000_000_000_000 })}"
    == "100000000000000000001"
}
