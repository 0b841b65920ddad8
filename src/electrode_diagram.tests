import ./wiring { wire_in_one_bank }

// The text that's drawn at a point, whose coordinates are within its electrode.
fn text_at(picture: Str, x: Int, y: Int) -> Str {
  line = picture.lines().first_where(line => line.contains("<text x='{x}' y='{y}'")) else return ""
  (_, some(rest)) = line.cut('>') else return ""
  rest.cut('<').0
}

test "a contact is drawn in its place, with its number and channel" {
  picture = svg(wire_in_one_bank("""
    strip S contacts=2 cables=1
    unplugged S/1 S/2
    grid G rows=2 columns=3 first=bottom-right along=columns cables=2
    unplugged G/1
    """))

  expect text_at(picture, 164, 99) == "1" and text_at(picture, 164, 112) == "no ch"
  expect text_at(picture, 100, 99) == "3" and text_at(picture, 100, 112) == "ch 1"
  expect text_at(picture, 36, 99) == "5" and text_at(picture, 36, 112) == "ch 3"
  expect picture.contains("G/3: G5..6 in bank A, sockets 3..4")
}

test "a faulty contact is red, and no line leads to it" {
  picture = svg(wire_in_one_bank("strip S contacts=4\nfaulty S2"))
  expect picture.count(faulty_red) == 1 and picture.count("<line") == 1
}

test "a heading says how the electrode is numbered" {
  picture = svg(wire_in_one_bank("""
    strip S contacts=1
    strip T contacts=2 first=right
    grid G rows=1 columns=3 first=bottom-right along=columns snake=yes
    grid H rows=2 columns=1 first=top-left along=rows
    """))

  headings = picture.lines().filter(line => line.starts_with("<text x='0' y='34'"))
  expect headings.map(line => text_at(line, 0, 34)) == [
    "strip of 1, from the left",
    "strip of 2, from the right",
    "1 × 3 grid, snaking along columns from the bottom-right",
    "2 × 1 grid, numbered along rows from the top-left",
  ]
}
