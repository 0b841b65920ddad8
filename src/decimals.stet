// Weights that are already divided. Each is counted in units of its last place, so with four places
// 0.7500 is 7,500.

// The number of digits after the point. With fewer than four, 1/8,192 could be rounded to nothing.
pub type Places = Int where 4 <= it <= 9

// Rounding each weight by itself would give 0.6667 - 0.3333 - 0.3333, which isn't zero. So what one
// gains or loses is carried on to the next.
pub fn divide(weights: [Int], divisor: Int, places: Places) -> List<Int> {
  require divisor > 0

  one = 10.pow(places)
  var rounded = List<Int>()
  var carry = divisor / 2  // This rounds each running total to the nearest, and not down.
  for weight in weights {
    due = weight * one + carry
    rounded.push(due.floor_div(divisor))
    carry = due.floor_mod(divisor)
  }

  rounded
}

pub fn text(units: Int, places: Places) -> Text {
  if units == 0 { return "0" }
  one = 10.pow(places)
  sign = if units < 0 { "-" } else { "" }
  "{sign}{units.abs() / one}.{(units.abs() % one).zero_pad(places)}"
}
