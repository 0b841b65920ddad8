// Weights that are already divided. Each is counted in units of its last place, so with four places
// 0.7500 is 7,500.

// The number of digits after the point. With fewer than four, 1/8,192 could be rounded to nothing.
pub type Places = Int where 4 <= it <= 9

// Whether `units` differs from weight / divisor by less than one in the last place.
pub spec fn is_close(units: Int, weight: Int, divisor: Int, places: Places) -> Bool {
  -divisor < units * divisor - weight * 10.power(places) < divisor
}

// Rounding each weight by itself would give 0.6667 - 0.3333 - 0.3333, which isn't zero. So what one
// gains or loses is carried on to the next.
pub fn divide(weights: [Int], divisor: Int, places: Places) -> List<Int> {
  require divisor > 0
  claim result.size == weights.size
  claim if weights.sum() == 0 { result.sum() == 0 }
  claim every index, units in result { is_close(units, weights[index], divisor, places) }

  one = 10.pow(places)
  var rounded = List<Int>()
  var carry = divisor / 2  // This rounds each running total to the nearest, and not down.
  for at, weight in weights {
    invariant 0 <= carry < divisor
    invariant rounded.sum() * divisor + carry == weights[..at].sum() * one + divisor / 2
    invariant every index, units in rounded { is_close(units, weights[index], divisor, places) }

    due = weight * one + carry
    rounded.push(due.floor_div(divisor))
    carry = due.floor_mod(divisor)
  }

  rounded
}

pub fn text(units: Int, places: Places) -> Text {
  if units == 0 { return "0" }
  one = 10.pow(places)
  sign = if units < 0 { "-" } else { "" }
  "{sign}{units.abs() / one}.{(units.abs() % one).zero_pad(places)}"
}
