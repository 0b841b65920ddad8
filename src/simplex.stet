// Looks for prices that rule out a fit. It solves an easier problem, a linear program: plug in as
// many pins as possible, if a stretch may take fractions of several loads. If even that leaves some
// out, its dual solution gives such prices (Gilmore and Gomory, 1961).
//
// This only proposes, and `pricing.rules_out` decides in whole numbers. So a rounding error here
// can cost time, but can't change an answer.
import ./pricing { Stock }

// This is large so that little is lost in rounding prices to whole numbers.
const price_of_a_pin = 1_000_000_000

// Anything smaller is taken for a rounding error.
const tolerance = 0.000_001

// Each size of cable is a constraint, and then each size of stretch.
type Tableau {
  inverse: List<List<F64>>,  // The inverse of the basis.
  amounts: List<F64>,        // How much is used of each column in the basis.
  duals: List<F64>,          // How many more pins one more of each stock would let in.
}

// How much of each stock a load takes, and how many more pins go in for each one that's used.
data Column { takes: List<Int>, gain: F64 }

pub fn propose_prices(cables: [Stock], stretches: [Stock]) -> List<Int> {
  var tableau = Tableau(cables + stretches)

  // It needs a few pivots for each constraint. The limit is in case rounding makes it cycle.
  for _ in 0..50 * tableau.duals.size {
    column = tableau.slack_column() else tableau.load_column(cables, stretches) else break
    if not tableau.pivot(column) { break }
  }

  tableau.prices(cables)
}

// At first, nothing is plugged in.
fn Tableau.new(stocks: [Stock]) -> Tableau {
  size = stocks.size
  Tableau {
    inverse: List.filled_by(size, row => one_at(row, size).map(entry => F64(entry))),
    // Each gets a different tiny excess, since ties can make the method cycle.
    amounts: List.filled_by(size, row => F64(stocks[row].left) + F64(row + 2).sqrt() * tolerance),
    duals: List.filled(size, 0.0),
  }
}

fn one_at(index: Size, size: Size) -> List<Int> {
  List.filled_by(size, at => if at == index { 1 } else { 0 })
}

// A cable is worth its pins, less its dual. No good load has one that's worth less than nothing.
fn Tableau.prices(self, cables: [Stock]) -> List<Int> {
  List.filled_by(cables.size, at => {
    pins = cables[at].size
    ((F64(pins) - @duals[at]) * F64(price_of_a_pin)).to_int_clamped(0, pins * price_of_a_pin)
  })
}

// A column that leaves some of one stock unused, if that gains anything.
fn Tableau.slack_column(self) -> Column? {
  row = try @duals.find_min_by(dual => dual)
  if @duals[row] >= -tolerance { return none }
  Column { takes: one_at(row, @duals.size), gain: -@duals[row] }
}

// The load that gains most, if any gains.
fn Tableau.load_column(self, cables: [Stock], stretches: [Stock]) -> Column? {
  prices = @prices(cables)
  best = pricing.best_worths(prices, cables, pricing.largest_left(stretches))
  var chosen: Size? = none, most = tolerance
  for index, stretch in stretches {
    if stretch.left == 0 { continue }
    gain = F64(best[cables.size][stretch.size]) / F64(price_of_a_pin) - @duals[cables.size + index]
    if gain > most {
      chosen = index
      most = gain
    }
  }

  index = try chosen
  load = pricing.best_load(best, prices, cables, stretches[index].size)
  Column { takes: load + one_at(index, stretches.size), gain: most }
}

// Brings a column into the basis. Returns false if none can leave, which only rounding can cause.
fn Tableau.pivot(edit self, column: Column) -> Bool {
  rates = @inverse.map(row => dot(row, column.takes))
  var leaving: Size? = none, amount = F64.infinity()
  for row, rate in rates {
    if rate > tolerance and @amounts[row] / rate < amount {
      leaving = row
      amount = @amounts[row] / rate
    }
  }

  out = leaving else return false
  scaled = @inverse[out].map(entry => entry / rates[out])
  for row, rate in rates { add_multiple(edit @inverse[row], scaled, -rate) }
  add_multiple(edit @amounts, rates, -amount)
  add_multiple(edit @duals, scaled, column.gain)
  @inverse[out] = scaled
  @amounts[out] = amount
  true
}

fn dot(row: [F64], counts: [Int]) -> F64 {
  var total = 0.0
  for at, count in counts {
    if count != 0 { total += row[at] * F64(count) }
  }

  total
}

fn add_multiple(edit row: [F64], other: [F64], factor: F64) {
  for at, entry in other { row[at] += entry * factor }
}
