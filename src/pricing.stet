// Shows that cables can't fit, without trying to arrange them. Give each size of cable any price.
// If the cables are worth more than the banks would be, each with its best load, there's no fit.
import ./layout { Count }

// How many cables, or banks, of one size haven't been used yet.
pub data Stock { size: Count, left: Int }

// `prices` has one for each of `cables`.
pub fn rules_out(prices: [Int], cables: [Stock], banks: [Stock]) -> Bool {
  best = best_worths(prices, cables, largest_left(banks))
  var cables_worth = 0, banks_worth = 0
  for index, cable in cables { cables_worth += cable.left * prices[index] }
  for bank in banks {
    if bank.left > 0 { banks_worth += bank.left * best[cables.size][bank.size] }
  }

  cables_worth > banks_worth
}

pub fn largest_left(banks: [Stock]) -> Size {
  var largest: Size = 0
  for bank in banks {
    if bank.left > 0 { largest = max(largest, bank.size) }
  }

  largest
}

// `result[n][room]` is the most that cables of the first n sizes can be worth in `room` sockets.
pub fn best_worths(prices: [Int], cables: [Stock], most_room: Size) -> List<List<Int>> {
  var rows: List<List<Int>> = [List.filled(most_room + 1, 0)]
  for index, cable in cables { rows.push(next_row(rows[index], cable, prices[index])) }
  rows
}

fn next_row(row: [Int], cable: Stock, price: Int) -> List<Int> {
  var next = copy row
  for count in 1..min(cable.left, row.size / cable.size) + 1 {
    pins = count * cable.size
    worth = count * price
    for room in pins..row.size { next[room] = max(next[room], row[room - pins] + worth) }
  }

  next
}

// How many cables of each size are in a bank's best load. `best` comes from `best_worths`.
pub fn best_load(best: [List<Int>], prices: [Int], cables: [Stock], sockets: Int) -> List<Int> {
  var counts = List.filled(cables.size, 0), room = sockets
  for index, cable in reverse cables {
    worth = best[index + 1][room]
    while best[index][room] + counts[index] * prices[index] != worth {
      counts[index] += 1
      room -= cable.size
    }
  }

  counts
}
