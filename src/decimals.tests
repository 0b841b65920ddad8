test "a weight that divides exactly isn't changed" {
  expect divide([3, -1, -1, -1, 0], 4, 4) == [7500, -2500, -2500, -2500, 0]
  expect divide([0, -1, 1], 1, 9) == [0, -1_000_000_000, 1_000_000_000]
  expect divide([], 1, 4) == []
}

test "thirds still add up to zero, and nothing is carried into a zero weight" {
  expect divide([0, 2, 0, -1, -1, 0], 3, 4) == [0, 6667, 0, -3334, -3333, 0]
  expect divide([1, 0, 1, 0, -2], 3, 5) == [33_333, 0, 33_334, 0, -66_667]
}

// With four places, 32 contacts give ties, and 6,667 give the most error to share out.
test "an average's row adds up to zero, stays close, and loses no contact" {
  contacts = each(2, 3, 7, 32, 117, 6667, 8191, 8192)
  (places, one) = each((4, 10_000), (6, 1_000_000), (9, 1_000_000_000))
  (own, sign) = (each(0, contacts / 2, contacts - 1), each(1, -1))
  weights = List.filled_by(contacts, at => sign * if at == own { 1 - contacts } else { 1 })
  rounded = divide(weights, contacts, places)
  expect rounded.size == contacts and rounded.sum() == 0
  for at, units in rounded {
    expect (units * contacts - weights[at] * one).abs() < contacts
    expect units.sign() == weights[at].sign()
  }
}

test "all of a group's rows use the same rounded average" {
  (contacts, sign) = (each(3, 32, 117), each(1, -1))
  average = divide(List.filled(contacts, sign), contacts, 4)
  for own in 0..contacts {
    weights = List.filled_by(contacts, at => sign * if at == own { 1 - contacts } else { 1 })
    var rounded = divide(weights, contacts, 4)
    rounded[own] += sign * 10_000
    expect rounded == average
  }
}

test "a weight has one digit before the point and all its places after, unless it's zero" {
  expect [0, 1, -1, 7500, -10_000].map(units => text(units, 4))
    == ["0", "0.0001", "-0.0001", "0.7500", "-1.0000"]
  expect [0, 122_070, -500_000_000, 1_000_000_000].map(units => text(units, 9))
    == ["0", "0.000122070", "-0.500000000", "1.000000000"]
}
