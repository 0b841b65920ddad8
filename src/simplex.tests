import ./pricing { stocks }

fn is_ruled_out(cables: [Stock], banks: [Stock]) -> Bool {
  pricing.rules_out(propose_prices(cables, banks), cables, banks)
}

test "prices are found whenever there are too few banks for 20s and pairs of 14s" {
  for twenties in 0..=12 {
    for fourteens in 0..=24 {
      cables = stocks([(twenties, 20), (fourteens, 14), (3, 4)])
      expect is_ruled_out(cables, stocks([(10, 32), (1, 13)])) == (2 * twenties + fourteens > 20)
    }
  }
}

test "prices are found if there are too few odd cables to fill the odd banks" {
  // Only a load with a 5 in it can fill a bank of 31.
  banks = stocks([(0, 64), (4, 31)])
  expect is_ruled_out(stocks([(9, 10), (4, 6), (2, 5)]), banks)
  expect not is_ruled_out(stocks([(8, 10), (4, 6), (4, 5)]), banks)
}

test "any cable is ruled out if no bank is left" {
  expect is_ruled_out(stocks([(1, 4)]), stocks([(0, 32)]))
  expect not is_ruled_out([], [])
}
