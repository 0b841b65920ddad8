// Why `rules_out` is right. In a fit, the cables are worth what the loads are, and no load is worth
// more than its stretch's best. Each `n` here limits a total to the first n sizes.
part of pricing

spec fn Load.worth(self, prices: [Int], n: Int) -> Int {
  if 0 < n <= prices.size { @worth(prices, n - 1) + @count(n - 1) * prices[n - 1] } else { 0 }
}

spec fn worth_of_cables(prices: [Int], cables: [Stock], n: Int) -> Int {
  if not (0 < n <= min(prices.size, cables.size)) { return 0 }
  worth_of_cables(prices, cables, n - 1) + cables[n - 1].left * prices[n - 1]
}

spec fn worth_of_stretches(best: [Int], stretches: [Stock], n: Int) -> Int {
  if not (0 < n <= stretches.size) { return 0 }
  stretch = stretches[n - 1]
  worth_of_stretches(best, stretches, n - 1)
    + if stretch.left > 0 { stretch.left * (best.get(stretch.size) else 0) } else { 0 }
}

// Whether `next` allows for adding this many pins, of this worth, to anything in `row`.
spec fn allows(next: [Int], row: [Int], pins: Int, worth: Int) -> Bool {
  next.size == row.size
    and pins >= 0
    and every room in pins..row.size { next[room] >= row[room - pins] + worth }
}

spec fn follows(next: [Int], row: [Int], cable: Stock, price: Int) -> Bool {
  next.size == row.size
    and every count in 0..=cable.left { allows(next, row, count * cable.size, count * price) }
}

spec fn are_bounds(best: [List<Int>], prices: [Int], cables: [Stock]) -> Bool {
  best.size == cables.size + 1
    and prices.size >= cables.size
    and (every row in best, worth in row { worth >= 0 })
    and every n in 0..cables.size { follows(best[n + 1], best[n], cables[n], prices[n]) }
}

proof fn load_is_bounded(
  load: Load,
  best: [List<Int>],
  prices: [Int],
  cables: [Stock],
  n: Int,
  room: Int,
) {
  require are_bounds(best, prices, cables), 0 <= n <= cables.size
  require every index in 0..cables.size { 0 <= load.count(index) <= cables[index].left }
  require load.pins(cables, n) <= room < best[n].size
  claim room >= 0 and load.worth(prices, n) <= best[n][room]

  if n > 0 {
    count = load.count(n - 1)
    prove allows(best[n], best[n - 1], count * cables[n - 1].size, count * prices[n - 1])
    load_is_bounded(load, best, prices, cables, n - 1, room - count * cables[n - 1].size)
  }
}

proof fn one_more_size(loads: [Load], prices: [Int], n: Int) {
  require 0 < n <= prices.size
  claim loads.sum(load => load.worth(prices, n))
    == loads.sum(load => load.worth(prices, n - 1))
      + loads.sum(load => load.count(n - 1)) * prices[n - 1]

  if loads.size > 0 { one_more_size(loads[..loads.size - 1], prices, n) }
}

proof fn loads_are_worth_the_cables(loads: [Load], prices: [Int], cables: [Stock], n: Int) {
  require 0 <= n <= cables.size <= prices.size
  require every index in 0..cables.size {
    loads.sum(load => load.count(index)) == cables[index].left
  }

  claim loads.sum(load => load.worth(prices, n)) == worth_of_cables(prices, cables, n)

  if n > 0 {
    loads_are_worth_the_cables(loads, prices, cables, n - 1)
    one_more_size(loads, prices, n)
  }
}

spec fn Load.bound(self, best: [Int], stretches: [Stock], n: Int) -> Int {
  if 0 <= @stretch < min(n, stretches.size) { best.get(stretches[@stretch].size) else 0 } else { 0 }
}

proof fn one_more_stretch(loads: [Load], best: [Int], stretches: [Stock], n: Int) {
  require 0 < n <= stretches.size
  claim loads.sum(load => load.bound(best, stretches, n))
    == loads.sum(load => load.bound(best, stretches, n - 1))
      + loads.count(load => load.stretch == n - 1) * (best.get(stretches[n - 1].size) else 0)

  if loads.size > 0 {
    one_more_stretch(loads[..loads.size - 1], best, stretches, n)
  }
}

proof fn bounds_are_within_the_stretches(loads: [Load], best: [Int], stretches: [Stock], n: Int) {
  require 0 <= n <= stretches.size, every worth in best { worth >= 0 }
  require every index in 0..stretches.size {
    loads.count(load => load.stretch == index) <= stretches[index].left
  }

  claim loads.sum(load => load.bound(best, stretches, n)) <= worth_of_stretches(best, stretches, n)

  if n > 0 {
    bounds_are_within_the_stretches(loads, best, stretches, n - 1)
    one_more_stretch(loads, best, stretches, n)
  }
}

proof fn fit_is_affordable(
  loads: [Load],
  best: [List<Int>],
  prices: [Int],
  cables: [Stock],
  stretches: [Stock],
) {
  require is_fit(loads, cables, stretches), are_bounds(best, prices, cables)
  require every stretch in stretches { stretch.left <= 0 or stretch.size < best[cables.size].size }
  claim worth_of_cables(prices, cables, cables.size)
    <= worth_of_stretches(best[cables.size], stretches, stretches.size)

  last = best[cables.size]
  prove every load in loads {
    load.worth(prices, cables.size) <= load.bound(last, stretches, stretches.size)
  } by {
    load_is_bounded(load, best, prices, cables, cables.size, stretches[load.stretch].size)
  }

  loads_are_worth_the_cables(loads, prices, cables, cables.size)
  bounds_are_within_the_stretches(loads, last, stretches, stretches.size)
}
