// Chooses a bank for each cable, so that no bank has more pins than sockets.
import ./layout { Count }
import ./pricing { Stock }
import ./simplex

// What the search settles first. Both orders find a fit if there is one, but not always the same.
// Going by the smallest bank is much quicker when the banks have many different sizes.
pub type Order = largest_cable | smallest_bank

// Most searches end sooner than prices could be worked out, so each gets some steps without them.
// Prices only cut off what has no fit, and don't change the order of trying, so both kinds of
// search choose the same fit. The last prices that worked are kept, as they're likely to work
// again.
type Pruning = plain(steps_left: Int) | priced(last: List<Int>?)

const plain_steps = 100_000  // These take about a hundredth of a second.

type OutOfSteps {}

// Takes each cable's pins and each bank's sockets, and returns the index of each cable's bank.
// Returns none only if there's no way to fit them all.
pub fn choose_banks(cables: [Count], banks: [Count], order: Order = :largest_cable) -> List<Size>? {
  claim if result is some(chosen) {
    chosen.size == cables.size and every bank in chosen { bank < banks.size }
  }

  first_fit(cables, banks) else rearrange(cables, banks, order, :plain(plain_steps))
}

// Each cable goes in the first bank that has room, so one that's added last moves no other.
fn first_fit(cables: [Count], banks: [Count]) -> List<Size>? {
  var room: List<Int> = banks.map(sockets => Int(sockets)), chosen = List<Size>()
  for pins in cables {
    bank = try room.find_where(free => free >= pins)
    room[bank] -= pins
    chosen.push(bank)
  }

  chosen
}

// The search decides how many cables of each size a bank gets. Cables of one size then go to those
// banks in order, which keeps an electrode's cables together as far as the sizes allow.
fn rearrange(cables: [Count], banks: [Count], order: Order, take pruning: Pruning) -> List<Size>? {
  claim if result is some(chosen) {
    chosen.size == cables.size and every bank in chosen { bank < banks.size }
  }

  var search = Search { order, pruning, cables: stock_of(cables), banks: stock_of(banks) }
  has_fit = search.fill_remaining_banks() catch OutOfSteps(_) {
    return rearrange(cables, banks, order, :priced(none))
  }

  if not has_fit { return none }

  var quotas = banks.map(sockets => search.take_load(sockets)), chosen = List<Size>()
  for pins in cables {
    bank = quotas.find_where(quota => (quota.get(pins) else 0) > 0)
      else panic("the search gave every cable a bank")
    quotas[bank][pins] -= 1
    chosen.push(bank)
  }

  chosen
}

// The largest size comes first.
fn stock_of(sizes: [Count]) -> List<Stock> {
  sizes.sorted()
    .reversed()
    .chunks_by(size => size)
    .map(run => Stock { size: run[0], left: run.size })
}

// The size of a bank, and how many cables it holds of each number of pins.
data Load { sockets: Int, cables: Map<Count, Int> }

// An exhaustive search, which fills one bank at a time. It only counts cables and banks by size,
// so it never tries two arrangements that differ by a swap of equals.
type Search {
  order: Order,
  pruning: Pruning,
  cables: List<Stock>,
  banks: List<Stock>,
  dead_ends: Set<List<Int>> = Set(),
  loads: List<Load> = [],
}

// Returns true if the remaining cables fit in the remaining banks, and then adds those banks to
// `loads`. Otherwise it leaves the stocks as they were.
fn Search.fill_remaining_banks(edit self) -> Bool {
  largest = @cables.find_where(cable => cable.left > 0) else return true
  state = (@cables + @banks).map(stock => stock.left)
  if @dead_ends.has(state) or @is_hopeless(@cables[largest].size) or @is_priced_out() {
    return false
  }

  slack = units(@banks, 1) - units(@cables, 1)
  has_fit = match @order {
    :largest_cable => @place_cable(largest, slack)
    :smallest_bank => @fill_smallest_bank(slack)
  }

  if not has_fit { @dead_ends.add(state) }
  has_fit
}

// The largest cable has to go somewhere, so the next bank to fill is the one that holds it.
fn Search.place_cable(edit self, largest: Size, slack: Int) -> Bool {
  var taken = List.filled(@cables.size, 0)
  taken[largest] = 1
  @cables[largest].left -= 1
  for index in 0..@banks.size {
    room = @banks[index].size - @cables[largest].size
    if @banks[index].left == 0 or room < 0 { continue }
    if @fill_bank(index, edit taken, largest, room, slack) { return true }
  }

  @cables[largest].left += 1
  false
}

fn Search.fill_smallest_bank(edit self, slack: Int) -> Bool {
  index = @banks.find_last_where(bank => bank.left > 0) else return false
  var taken = List.filled(@cables.size, 0)
  @fill_bank(index, edit taken, 0, @banks[index].size, slack)
}

// Uses up one of the banks at `index`, if `top_up` finds a fit that way.
fn Search.fill_bank(
  edit self,
  index: Size,
  edit taken: List<Int>,
  from: Size,
  room: Int,
  slack: Int,
) -> Bool {
  @banks[index].left -= 1
  if @top_up(edit taken, from, room, slack) {
    cables = Map.of_pairs(List.filled_by(taken.size, at => (@cables[at].size, taken[at])))
    @loads.push(Load { sockets: @banks[index].size, cables })
    return true
  }

  @banks[index].left += 1
  false
}

// Tries each way to add cables, of the sizes at `from` and after, to the bank that's being filled,
// and goes on to the other banks. `taken` counts the bank's cables by size, `room` is its free
// sockets, and `slack` is the most that may stay free if every cable is to fit.
fn Search.top_up(edit self, edit taken: List<Int>, from: Size, room: Int, slack: Int) -> Bool {
  @count_step()
  for index in from..@cables.size {
    if room - units(@cables[index..], 1) > slack { return false }
    pins = @cables[index].size
    for count in reverse 1..min(@cables[index].left, room / pins) + 1 {
      taken[index] += count
      @cables[index].left -= count
      if @top_up(edit taken, index + 1, room - count * pins, slack) { return true }
      taken[index] -= count
      @cables[index].left += count
    }
  }

  room <= slack and not @has_better_load(taken, room) and @fill_remaining_banks()
}

fn Search.count_step(edit self) {
  :plain(steps_left) = @pruning else return
  if steps_left == 0 { fail OutOfSteps {} }
  @pruning = :plain(steps_left - 1)
}

// Whether a remaining cable fits in the bank's free room, or could replace one or two smaller ones
// and leave no more room. Those would fit wherever it went, so the search tries only that way.
fn Search.has_better_load(self, taken: [Int], room: Int) -> Bool {
  if @has_cable_between(1, room) { return true }
  for first, cable in @cables {
    if taken[first] == 0 { continue }
    if @has_cable_between(cable.size + 1, cable.size + room) { return true }
    for second in first..@cables.size {
      needed = if second == first { 2 } else { 1 }
      both = cable.size + @cables[second].size
      if taken[second] >= needed and @has_cable_between(both, both + room) { return true }
    }
  }

  false
}

fn Search.has_cable_between(self, low: Int, high: Int) -> Bool {
  @cables.any(cable => cable.left > 0 and low <= cable.size <= high)
}

// Whatever the unit, a bank holds no more whole units of pins than it has whole units of sockets.
// This sees at once that even cables can't use up an odd bank, or that only two 12s fit in 32.
fn Search.is_hopeless(self, largest_cable: Int) -> Bool {
  for unit in 1..=largest_cable {
    if units(@cables, unit) > units(@banks, unit) { return true }
  }

  false
}

fn units(stocks: [Stock], unit: Int) -> Int { stocks.sum(stock => stock.size / unit * stock.left) }

// What this rules out isn't kept in `dead_ends`, which would take ten times the memory for no gain.
fn Search.is_priced_out(edit self) -> Bool {
  :priced(last) = @pruning else return false
  if last is some(prices) and pricing.rules_out(prices, @cables, @banks) { return true }
  prices = simplex.propose_prices(@cables, @banks)
  if not pricing.rules_out(prices, @cables, @banks) { return false }
  @pruning = :priced(prices)
  true
}

// Hands out the load of a bank of this size, starting with the one that has the largest cables.
fn Search.take_load(edit self, sockets: Int) -> Map<Count, Int> {
  index = @loads.find_last_where(load => load.sockets == sockets) else return Map()
  @loads.remove(index).cables
}
