import ./pricing { stocks }

fn is_ruled_out(cables: [Stock], stretches: [Stock]) -> Bool {
  pricing.rules_out(propose_prices(cables, stretches), cables, stretches)
}

test "prices are found whenever there are too few stretches for 20s and pairs of 14s" {
  for twenties in 0..=12 {
    for fourteens in 0..=24 {
      cables = stocks([(twenties, 20), (fourteens, 14), (3, 4)])
      expect is_ruled_out(cables, stocks([(10, 32), (1, 13)])) == (2 * twenties + fourteens > 20)
    }
  }
}

test "prices are found if there are too few odd cables to fill the odd stretches" {
  // Only a load with a 5 in it can fill a stretch of 31.
  stretches = stocks([(0, 64), (4, 31)])
  expect is_ruled_out(stocks([(9, 10), (4, 6), (2, 5)]), stretches)
  expect not is_ruled_out(stocks([(8, 10), (4, 6), (4, 5)]), stretches)
}

test "any cable is ruled out if no stretch is left" {
  expect is_ruled_out(stocks([(1, 4)]), stocks([(0, 32)]))
  expect not is_ruled_out([], [])
}
