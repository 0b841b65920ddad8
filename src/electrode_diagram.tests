import ./shapes { texts_in }
import ./wiring { wire_in_one_bank }

// What's written at a point of each electrode that has text there.
fn words_at(picture: Str, x: Int, y: Int) -> List<Text> {
  texts_in(picture)
    .filter(text => text.get("x") == "{x}" and text.get("y") == "{y}")
    .map(text => text.words())
}

test "a contact is drawn in its place, with its number and channel" {
  picture = svg(wire_in_one_bank("""
    strip S contacts=2 cables=1
    unplugged S/1 S/2
    grid G rows=2 columns=3 first=bottom-right along=columns cables=2
    unplugged G/1
    """))

  expect words_at(picture, 164, 99) == ["1"] and words_at(picture, 164, 112) == ["no ch"]
  expect words_at(picture, 100, 99) == ["3"] and words_at(picture, 100, 112) == ["ch 1"]
  expect words_at(picture, 36, 99) == ["5"] and words_at(picture, 36, 112) == ["ch 3"]
  expect picture.contains("G/3: G5..6 in bank A, sockets 3..4")
}

test "a faulty contact is red, and no line leads to it" {
  picture = svg(wire_in_one_bank("strip S contacts=4\nfaulty S2"))
  expect picture.count(faulty_red) == 1 and picture.count("<line") == 1
}

test "a heading says how the electrode is numbered" {
  picture = svg(wire_in_one_bank("""
    strip S contacts=1
    strip T contacts=2 first=right
    grid G rows=1 columns=3 first=bottom-right along=columns snake=yes
    grid H rows=2 columns=1 first=top-left along=rows
    """))

  expect words_at(picture, 0, 34) == [
    "strip of 1, from the left",
    "strip of 2, from the right",
    "1 × 3 grid, snaking along columns from the bottom-right",
    "2 × 1 grid, numbered along rows from the top-left",
  ]
}
