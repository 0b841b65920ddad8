// Why `rules_out` is right. In a fit, the cables are worth what the loads are, and no load is worth
// more than its bank's best. Each `n` here limits a total to the first n sizes.
part of pricing

spec fn Load.worth(self, prices: [Int], n: Int) -> Int {
  if 0 < n <= prices.size { @worth(prices, n - 1) + @count(n - 1) * prices[n - 1] } else { 0 }
}

spec fn worth_of_cables(prices: [Int], cables: [Stock], n: Int) -> Int {
  if not (0 < n <= min(prices.size, cables.size)) { return 0 }
  worth_of_cables(prices, cables, n - 1) + cables[n - 1].left * prices[n - 1]
}

spec fn worth_of_banks(best: [Int], banks: [Stock], n: Int) -> Int {
  if not (0 < n <= banks.size) { return 0 }
  bank = banks[n - 1]
  worth_of_banks(best, banks, n - 1)
    + if bank.left > 0 { bank.left * (best.get(bank.size) else 0) } else { 0 }
}

// Whether `next` allows for adding this many pins, of this worth, to anything in `row`.
spec fn allows(next: [Int], row: [Int], pins: Int, worth: Int) -> Bool {
  next.size == row.size
    and pins >= 0
    and every room in pins..row.size { next[room] >= row[room - pins] + worth }
}

spec fn follows(next: [Int], row: [Int], cable: Stock, price: Int) -> Bool {
  next.size == row.size
    and every count in 0..=cable.left { allows(next, row, count * cable.size, count * price) }
}

spec fn are_bounds(best: [List<Int>], prices: [Int], cables: [Stock]) -> Bool {
  best.size == cables.size + 1
    and prices.size >= cables.size
    and (every row in best, worth in row { worth >= 0 })
    and every n in 0..cables.size { follows(best[n + 1], best[n], cables[n], prices[n]) }
}

proof fn load_is_bounded(
  load: Load,
  best: [List<Int>],
  prices: [Int],
  cables: [Stock],
  n: Int,
  room: Int,
) {
  require are_bounds(best, prices, cables), 0 <= n <= cables.size
  require every index in 0..cables.size { 0 <= load.count(index) <= cables[index].left }
  require load.pins(cables, n) <= room < best[n].size
  claim room >= 0 and load.worth(prices, n) <= best[n][room]

  if n > 0 {
    count = load.count(n - 1)
    prove allows(best[n], best[n - 1], count * cables[n - 1].size, count * prices[n - 1])
    load_is_bounded(load, best, prices, cables, n - 1, room - count * cables[n - 1].size)
  }
}

proof fn one_more_size(loads: [Load], prices: [Int], n: Int) {
  require 0 < n <= prices.size
  claim loads.sum(load => load.worth(prices, n))
    == loads.sum(load => load.worth(prices, n - 1))
      + loads.sum(load => load.count(n - 1)) * prices[n - 1]

  if loads.size > 0 { one_more_size(loads[..loads.size - 1], prices, n) }
}

proof fn loads_are_worth_the_cables(loads: [Load], prices: [Int], cables: [Stock], n: Int) {
  require 0 <= n <= cables.size <= prices.size
  require every index in 0..cables.size {
    loads.sum(load => load.count(index)) == cables[index].left
  }

  claim loads.sum(load => load.worth(prices, n)) == worth_of_cables(prices, cables, n)

  if n > 0 {
    loads_are_worth_the_cables(loads, prices, cables, n - 1)
    one_more_size(loads, prices, n)
  }
}

spec fn Load.bound(self, best: [Int], banks: [Stock], n: Int) -> Int {
  if 0 <= @bank < min(n, banks.size) { best.get(banks[@bank].size) else 0 } else { 0 }
}

proof fn one_more_bank(loads: [Load], best: [Int], banks: [Stock], n: Int) {
  require 0 < n <= banks.size
  claim loads.sum(load => load.bound(best, banks, n))
    == loads.sum(load => load.bound(best, banks, n - 1))
      + loads.count(load => load.bank == n - 1) * (best.get(banks[n - 1].size) else 0)

  if loads.size > 0 { one_more_bank(loads[..loads.size - 1], best, banks, n) }
}

proof fn bounds_are_within_the_banks(loads: [Load], best: [Int], banks: [Stock], n: Int) {
  require 0 <= n <= banks.size, every worth in best { worth >= 0 }
  require every index in 0..banks.size {
    loads.count(load => load.bank == index) <= banks[index].left
  }

  claim loads.sum(load => load.bound(best, banks, n)) <= worth_of_banks(best, banks, n)

  if n > 0 {
    bounds_are_within_the_banks(loads, best, banks, n - 1)
    one_more_bank(loads, best, banks, n)
  }
}

proof fn fit_is_affordable(
  loads: [Load],
  best: [List<Int>],
  prices: [Int],
  cables: [Stock],
  banks: [Stock],
) {
  require is_fit(loads, cables, banks), are_bounds(best, prices, cables)
  require every bank in banks { bank.left <= 0 or bank.size < best[cables.size].size }
  claim worth_of_cables(prices, cables, cables.size)
    <= worth_of_banks(best[cables.size], banks, banks.size)

  last = best[cables.size]
  prove every load in loads {
    load.worth(prices, cables.size) <= load.bound(last, banks, banks.size)
  } by {
    load_is_bounded(load, best, prices, cables, cables.size, banks[load.bank].size)
  }

  loads_are_worth_the_cables(loads, prices, cables, cables.size)
  bounds_are_within_the_banks(loads, last, banks, banks.size)
}
