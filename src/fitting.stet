// Chooses a stretch of free sockets for each cable, so that no stretch has more pins than sockets.
// A stretch is a whole bank, unless fixed, held, aux or dead sockets cut the bank up.
import ./layout { Count }
import ./pricing { Stock }
import ./simplex

// What the search settles first. Both orders find a fit if there is one, but not always the same
// one, and people have plugged their cables in by both. So both have to stay: a description whose
// sockets are all free has always gone by the largest cable, and any other by the smallest stretch,
// which is much quicker when the stretches have many different sizes.
pub type Order = largest_cable | smallest_stretch

// Most searches end sooner than prices could be worked out, so each gets some steps without them.
// Prices only cut off what has no fit, and don't change the order of trying, so both kinds of
// search choose the same fit. The last prices that worked are kept, as they're likely to work
// again.
type Pruning = plain(steps_left: Int) | priced(last: List<Int>?)

const plain_steps = 100_000  // These take about a hundredth of a second.

type OutOfSteps {}

// Takes each cable's pins and each stretch's sockets, and returns the index of each cable's
// stretch. Returns none only if there's no way to fit them all.
pub fn choose_stretches(cables: [Count], stretches: [Count], order: Order) -> List<Size>? {
  claim if result is some(chosen) {
    chosen.size == cables.size and every stretch in chosen { stretch < stretches.size }
  }

  first_fit(cables, stretches) else rearrange(cables, stretches, order, plain_steps)
}

// Each cable goes in the first stretch that has room, so one that's added last moves no other.
fn first_fit(cables: [Count], stretches: [Count]) -> List<Size>? {
  var room: List<Int> = stretches.map(sockets => Int(sockets)), chosen = List<Size>()
  for pins in cables {
    stretch = try room.find_where(free => free >= pins)
    room[stretch] -= pins
    chosen.push(stretch)
  }

  chosen
}

// The search decides how many cables of each size a stretch gets. Cables of one size then go to
// those stretches in order, which keeps an electrode's cables together as far as the sizes allow.
// `steps` is how long it may search without prices.
fn rearrange(cables: [Count], stretches: [Count], order: Order, steps: Int) -> List<Size>? {
  claim if result is some(chosen) {
    chosen.size == cables.size and every stretch in chosen { stretch < stretches.size }
  }

  var search = Search(cables, stretches, order, :plain(steps))
  has_fit = search.fill_remaining_stretches() catch OutOfSteps(_) {
    // It stopped partway, below early choices that prices may rule out. So a new search starts from
    // the beginning.
    search = Search(cables, stretches, order, :priced(none))
    search.fill_remaining_stretches() catch OutOfSteps(_) { panic("a priced search has no limit") }
  }

  if not has_fit { return none }

  var quotas = stretches.map(sockets => search.take_quota(sockets)), chosen = List<Size>()
  for pins in cables {
    stretch = quotas.find_where(quota => (quota.get(pins) else 0) > 0)
      else panic("the search gave every cable a stretch")
    quotas[stretch][pins] -= 1
    chosen.push(stretch)
  }

  chosen
}

// The largest size comes first.
fn stock_of(sizes: [Count]) -> List<Stock> {
  sizes.sorted()
    .reversed()
    .chunks_by(size => size)
    .map(run => Stock { size: run[0], left: run.size })
}

// The size of a stretch, and how many cables of each number of pins the search has given it.
data Quota { sockets: Int, cables: Map<Count, Int> }

// An exhaustive search, which fills one stretch at a time. It only counts cables and stretches by
// size, so it never tries two arrangements that differ by a swap of equals.
type Search {
  order: Order,
  pruning: Pruning,
  cables: List<Stock>,
  stretches: List<Stock>,
  dead_ends: Set<List<Int>> = Set(),
  quotas: List<Quota> = [],
}

fn Search.new(cables: [Count], stretches: [Count], order: Order, take pruning: Pruning) -> Search {
  Search { order, pruning, cables: stock_of(cables), stretches: stock_of(stretches) }
}

// Returns true if the remaining cables fit in the remaining stretches, and then adds those
// stretches to `quotas`. Otherwise it leaves the stocks as they were.
fn Search.fill_remaining_stretches(edit self) -> Bool {
  largest = @cables.find_where(cable => cable.left > 0) else return true
  state = (@cables + @stretches).map(stock => stock.left)
  if @dead_ends.has(state) or @is_hopeless(@cables[largest].size) or @is_priced_out() {
    return false
  }

  slack = units(@stretches, 1) - units(@cables, 1)
  has_fit = match @order {
    :largest_cable => @place_cable(largest, slack)
    :smallest_stretch => @fill_smallest_stretch(slack)
  }

  if not has_fit { @dead_ends.add(state) }
  has_fit
}

// The largest cable has to go somewhere, so the next stretch to fill is the one that holds it.
fn Search.place_cable(edit self, largest: Size, slack: Int) -> Bool {
  var taken = List.filled(@cables.size, 0)
  taken[largest] = 1
  @cables[largest].left -= 1
  for index in 0..@stretches.size {
    room = @stretches[index].size - @cables[largest].size
    if @stretches[index].left == 0 or room < 0 { continue }
    if @fill_stretch(index, edit taken, largest, room, slack) { return true }
  }

  @cables[largest].left += 1
  false
}

fn Search.fill_smallest_stretch(edit self, slack: Int) -> Bool {
  index = @stretches.find_last_where(stretch => stretch.left > 0) else return false
  var taken = List.filled(@cables.size, 0)
  @fill_stretch(index, edit taken, 0, @stretches[index].size, slack)
}

// Uses up one of the stretches at `index`, if `top_up` finds a fit that way.
fn Search.fill_stretch(
  edit self,
  index: Size,
  edit taken: List<Int>,
  from: Size,
  room: Int,
  slack: Int,
) -> Bool {
  @stretches[index].left -= 1
  if @top_up(edit taken, from, room, slack) {
    cables = Map.of_pairs(List.filled_by(taken.size, at => (@cables[at].size, taken[at])))
    @quotas.push(Quota { sockets: @stretches[index].size, cables })
    return true
  }

  @stretches[index].left += 1
  false
}

// Tries each way to add cables, of the sizes at `from` and after, to the stretch that's being
// filled, and goes on to the other stretches. `taken` counts the stretch's cables by size, `room`
// is its free sockets, and `slack` is the most that may stay free if every cable is to fit.
fn Search.top_up(edit self, edit taken: List<Int>, from: Size, room: Int, slack: Int) -> Bool {
  @count_step()
  for index in from..@cables.size {
    if room - units(@cables[index..], 1) > slack { return false }
    pins = @cables[index].size
    for count in reverse 1..min(@cables[index].left, room / pins) + 1 {
      taken[index] += count
      @cables[index].left -= count
      if @top_up(edit taken, index + 1, room - count * pins, slack) { return true }
      taken[index] -= count
      @cables[index].left += count
    }
  }

  room <= slack and not @has_better_load(taken, room) and @fill_remaining_stretches()
}

fn Search.count_step(edit self) {
  :plain(steps_left) = @pruning else return
  if steps_left == 0 { fail OutOfSteps {} }
  @pruning = :plain(steps_left - 1)
}

// Whether a remaining cable fits in the stretch's free room, or could replace one or two smaller
// ones and leave no more room. Those would fit wherever it went, so the search tries only that way.
fn Search.has_better_load(self, taken: [Int], room: Int) -> Bool {
  if @has_cable_between(1, room) { return true }
  for first, cable in @cables {
    if taken[first] == 0 { continue }
    if @has_cable_between(cable.size + 1, cable.size + room) { return true }
    for second in first..@cables.size {
      needed = if second == first { 2 } else { 1 }
      both = cable.size + @cables[second].size
      if taken[second] >= needed and @has_cable_between(both, both + room) { return true }
    }
  }

  false
}

fn Search.has_cable_between(self, low: Int, high: Int) -> Bool {
  @cables.any(cable => cable.left > 0 and low <= cable.size <= high)
}

// Whatever the unit, a stretch holds no more whole units of pins than it has whole units of
// sockets. This sees at once that even cables can't use up an odd stretch, or that only two 12s fit
// in 32.
fn Search.is_hopeless(self, largest_cable: Int) -> Bool {
  for unit in 1..=largest_cable {
    if units(@cables, unit) > units(@stretches, unit) { return true }
  }

  false
}

fn units(stocks: [Stock], unit: Int) -> Int { stocks.sum(stock => stock.size / unit * stock.left) }

// What this rules out isn't kept in `dead_ends`, which would take ten times the memory for no gain.
fn Search.is_priced_out(edit self) -> Bool {
  :priced(last) = @pruning else return false
  if last is some(prices) and pricing.rules_out(prices, @cables, @stretches) { return true }
  prices = simplex.propose_prices(@cables, @stretches)
  if not pricing.rules_out(prices, @cables, @stretches) { return false }
  @pruning = :priced(prices)
  true
}

// Hands out the quota of a stretch of this size, starting with the one that has the largest cables.
fn Search.take_quota(edit self, sockets: Int) -> Map<Count, Int> {
  index = @quotas.find_last_where(quota => quota.sockets == sockets) else return Map()
  @quotas.remove(index).cables
}
