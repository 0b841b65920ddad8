// Shows that cables can't fit, without trying to arrange them. Give each size of cable any price.
// If the cables are worth more than the stretches would be, each with its best load, there's no
// fit.
part pricing_proof

import ./layout { Count }

// How many cables, or stretches, of one size haven't been used yet.
pub data Stock { size: Count, left: Int }

// What one stretch holds. `stretch` is an index into the stretches' stocks, and `counts` follows
// the cables'.
spec data Load { stretch: Int, counts: List<Int> }

spec fn Load.count(self, index: Int) -> Int { @counts.get(index) else 0 }

// Each stretch's load fits in it, every cable is in a load, and there are enough stretches of each
// size.
spec fn is_fit(loads: [Load], cables: [Stock], stretches: [Stock]) -> Bool {
  (every load in loads {
    0 <= load.stretch < stretches.size
      and (every index in 0..cables.size { load.count(index) >= 0 })
      and load.pins(cables, cables.size) <= stretches[load.stretch].size
  })
    and (every index in 0..cables.size {
      loads.sum(load => load.count(index)) == cables[index].left
    })
    and (every index in 0..stretches.size {
      loads.count(load => load.stretch == index) <= stretches[index].left
    })
}

// The pins on its cables of the first n sizes.
spec fn Load.pins(self, cables: [Stock], n: Int) -> Int {
  if 0 < n <= cables.size { @pins(cables, n - 1) + @count(n - 1) * cables[n - 1].size } else { 0 }
}

pub fn rules_out(prices: [Int], cables: [Stock], stretches: [Stock]) -> Bool {
  require prices.size == cables.size

  // Whatever the prices are, cables that can fit are never ruled out.
  claim if result {
    every loads: List<Load> { not is_fit(loads, cables, stretches) }
  }

  best = best_worths(prices, cables, largest_left(stretches))
  var cables_worth = 0, stretches_worth = 0
  for index, cable in cables { cables_worth += cable.left * prices[index] }
  for index, stretch in stretches {
    invariant stretches_worth == worth_of_stretches(best[cables.size], stretches, index)

    if stretch.left > 0 {
      stretches_worth += stretch.left * best[cables.size][stretch.size]
    }
  }

  prove every loads: List<Load> {
    if is_fit(loads, cables, stretches) { cables_worth <= stretches_worth }
  } by {
    fit_is_affordable(loads, best, prices, cables, stretches)
  }

  cables_worth > stretches_worth
}

pub fn largest_left(stretches: [Stock]) -> Size {
  claim every stretch in stretches { stretch.left <= 0 or stretch.size <= result }

  var largest: Size = 0
  for stretch in stretches {
    if stretch.left > 0 { largest = max(largest, stretch.size) }
  }

  largest
}

// `result[n][room]` is the most that cables of the first n sizes can be worth in `room` sockets.
pub fn best_worths(prices: [Int], cables: [Stock], most_room: Size) -> List<List<Int>> {
  claim are_bounds(result, prices, cables)
  claim result[cables.size].size == most_room + 1

  var rows: List<List<Int>> = [List.filled(most_room + 1, 0)]
  for index, cable in cables { rows.push(next_row(rows[index], cable, prices[index])) }
  rows
}

fn next_row(row: [Int], cable: Stock, price: Int) -> List<Int> {
  claim follows(result, row, cable, price)

  var next = copy row
  for count in 1..min(cable.left, row.size / cable.size) + 1 {
    pins = count * cable.size
    worth = count * price
    for room in pins..row.size { next[room] = max(next[room], row[room - pins] + worth) }
  }

  next
}

// How many cables of each size are in a stretch's best load. `best` comes from `best_worths`.
pub fn best_load(best: [List<Int>], prices: [Int], cables: [Stock], sockets: Int) -> List<Int> {
  var counts = List.filled(cables.size, 0), room = sockets
  for index, cable in reverse cables {
    worth = best[index + 1][room]
    while best[index][room] + counts[index] * prices[index] != worth {
      counts[index] += 1
      room -= cable.size
    }
  }

  counts
}
