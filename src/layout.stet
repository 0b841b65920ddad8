// Where an electrode's numbered contacts lie, and which of them are neighbors.

// A number of contacts, pins or sockets. The upper end only keeps sums and products within an Int.
pub type Count = Int where 1 <= it <= max_count

pub const max_count = 2_147_483_647

pub table Corner | word: Str      | is_right: Bool | is_bottom: Bool {
  top_left       | "top-left"     | false          | false
  top_right      | "top-right"    | true           | false
  bottom_left    | "bottom-left"  | false          | true
  bottom_right   | "bottom-right" | true           | true
}

pub type Axis = rows | columns

// A rectangle of contacts, of which a strip is the case with one row. Contact 1 is in the corner
// `first`, and the numbers run `along` a row or a column, which is called a line here. Each later
// line starts from the same side as the first, unless the numbering `snakes` back and forth.
pub data Layout {
  rows: Count,
  columns: Count,
  first: Corner = :top_left,
  along: Axis = :rows,
  snakes: Bool = false,
}

// Row 1 is at the top, and column 1 is at the left.
pub data Place { row: Int, column: Int }

// The numbers of two contacts that are side by side.
pub data Pair { low: Int, high: Int }

pub fn Layout.contacts(self) -> Int { @rows * @columns }

fn Layout.line_length(self) -> Count {
  if @along is :rows { @columns } else { @rows }
}

// Counts from the other end of `size` positions if `is_reversed`. Positions start at 0.
fn mirror(position: Int, size: Count, is_reversed: Bool) -> Int {
  if is_reversed { size - 1 - position } else { position }
}

pub fn Layout.place_of(self, number: Int) -> Place {
  require 1 <= number <= @contacts()
  claim 1 <= result.row <= @rows and 1 <= result.column <= @columns

  length = @line_length()
  line = (number - 1) / length
  step = mirror((number - 1) % length, length, @snakes and line % 2 == 1)
  (row, column) = if @along is :rows { (line, step) } else { (step, line) }
  Place {
    row: mirror(row, @rows, @first.is_bottom) + 1,
    column: mirror(column, @columns, @first.is_right) + 1,
  }
}

// No two contacts lie in the same place.
pub proof fn places_are_distinct(layout: Layout, a: Int, b: Int) {
  require 1 <= a < b <= layout.contacts()
  claim layout.place_of(a) != layout.place_of(b)
}

// Two contacts are neighbors if they're one step apart in a row or a column.
pub spec fn are_neighbors(layout: Layout, a: Int, b: Int) -> Bool {
  if not (1 <= a <= layout.contacts() and 1 <= b <= layout.contacts()) { return false }
  here = layout.place_of(a)
  there = layout.place_of(b)
  (here.row - there.row).abs() + (here.column - there.column).abs() == 1
}

// The neighbor that follows a contact in its own line, unless the contact ends the line.
fn Layout.next_in_line(self, number: Int) -> Int? {
  require 1 <= number <= @contacts()
  claim if result is some(next) { number < next and are_neighbors(self, number, next) }

  length = @line_length()
  if (number - 1) % length == length - 1 { none } else { number + 1 }
}

// The neighbor of a contact in the next line, unless the contact is in the last line.
fn Layout.next_across(self, number: Int) -> Int? {
  require 1 <= number <= @contacts()
  claim if result is some(next) { number < next and are_neighbors(self, number, next) }

  length = @line_length()
  step = (number - 1) % length
  next_line_start = number - step + length
  if next_line_start > @contacts() { return none }
  next_line_start + mirror(step, length, @snakes)
}

// A contact has no neighbor with a higher number but those two.
proof fn no_other_neighbor(layout: Layout, low: Int, high: Int) {
  require low < high, are_neighbors(layout, low, high)
  claim layout.next_in_line(low) == high or layout.next_across(low) == high
}

// Every pair of neighbors, once: first the chains along the lines, and then the pairs across them.
pub fn Layout.neighbor_pairs(self) -> List<Pair> {
  claim every pair in result {
    pair.low < pair.high and are_neighbors(self, pair.low, pair.high)
  }

  claim every low: Int, high: Int {
    if low < high and are_neighbors(self, low, high) { result.has(Pair { low, high }) }
  }

  claim every i in 0..result.size, j in 0..i { result[i] != result[j] }

  prove every low: Int, high: Int {
    if low < high and are_neighbors(self, low, high) {
      @next_in_line(low) == high or @next_across(low) == high
    }
  } by {
    no_other_neighbor(self, low, high)
  }

  var pairs = List<Pair>()
  for low in 1..@contacts() + 1 {
    invariant every done in 1..low {
      if @next_in_line(done) is some(high) { pairs.has(Pair { low: done, high }) }
    }

    invariant every pair in pairs { pair.low < low and @next_in_line(pair.low) == pair.high }

    if @next_in_line(low) is some(high) { pairs.push(Pair { low, high }) }
  }

  spec chains = pairs
  for low in 1..@contacts() + 1 {
    invariant every pair in chains { pairs.has(pair) }
    invariant every done in 1..low {
      if @next_across(done) is some(high) { pairs.has(Pair { low: done, high }) }
    }

    invariant every pair in pairs { pair.low < low or @next_in_line(pair.low) == pair.high }
    invariant every i in 0..pairs.size, j in 0..i { pairs[i] != pairs[j] }

    if @next_across(low) is some(high) { pairs.push(Pair { low, high }) }
  }

  pairs
}
