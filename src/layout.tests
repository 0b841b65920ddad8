// The contact numbers as they'd be seen, with a slash between rows.
fn picture(layout: Layout) -> Text {
  var rows = List.filled(layout.rows, List.filled(layout.columns, Text()))
  for number in 1..=layout.contacts() {
    place = layout.place_of(number)
    rows[place.row - 1][place.column - 1] = "{number}"
  }

  rows.map(row => row.join(" ")).join(" / ")
}

fn two_by_three(first: Corner, along: Axis, snakes: Bool = false) -> Text {
  picture(Layout { rows: 2, columns: 3, first, along, snakes })
}

fn pair_names(layout: Layout) -> Text {
  layout.neighbor_pairs().map(pair => "{pair.low}-{pair.high}").join(" ")
}

test "numbering starts in any corner and runs either way" {
  expect two_by_three(:top_left, :rows) == "1 2 3 / 4 5 6"
  expect two_by_three(:top_right, :rows) == "3 2 1 / 6 5 4"
  expect two_by_three(:bottom_left, :rows) == "4 5 6 / 1 2 3"
  expect two_by_three(:bottom_right, :rows) == "6 5 4 / 3 2 1"
  expect two_by_three(:top_left, :columns) == "1 3 5 / 2 4 6"
  expect two_by_three(:top_right, :columns) == "5 3 1 / 6 4 2"
  expect two_by_three(:bottom_left, :columns) == "2 4 6 / 1 3 5"
  expect two_by_three(:bottom_right, :columns) == "6 4 2 / 5 3 1"
}

test "snake numbering turns back at the end of each line" {
  expect two_by_three(:top_left, :rows, true) == "1 2 3 / 6 5 4"
  expect two_by_three(:bottom_right, :columns, true) == "6 3 2 / 5 4 1"
}

test "the end of a row is a neighbor of the next number only in a snake" {
  expect pair_names(Layout { rows: 2, columns: 3 }) == "1-2 2-3 4-5 5-6 1-4 2-5 3-6"
  expect pair_names(Layout { rows: 2, columns: 3, snakes: true }) == "1-2 2-3 4-5 5-6 1-6 2-5 3-4"
  expect pair_names(Layout { rows: 1, columns: 1 }) == ""
}

test "every small layout lists each pair of touching contacts once, and no other" {
  layout = Layout {
    rows: each(1..6),
    columns: each(1..6),
    first: each(Corner.all),
    along: each(Axis.all),
    snakes: each(false, true),
  }

  pairs = layout.neighbor_pairs()
  for low in 1..=layout.contacts() {
    for high in low + 1..=layout.contacts() {
      here = layout.place_of(low)
      there = layout.place_of(high)
      steps = (here.row - there.row).abs() + (here.column - there.column).abs()
      expect steps > 0
      expect pairs.count(pair => pair == Pair { low, high }) == if steps == 1 { 1 } else { 0 }
    }
  }
}
