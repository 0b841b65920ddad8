import ./description

fn draw(lines: Str) -> Text {
  svg(wiring.connect(description.parse("bank A sockets=8\n{lines}")))
}

// The text that's drawn at a point, whose coordinates are within its electrode.
fn text_at(picture: Str, x: Int, y: Int) -> Str {
  line = picture.lines().first_where(line => line.contains("<text x='{x}' y='{y}'")) else return ""
  (_, some(rest)) = line.cut('>') else return ""
  rest.cut('<').0
}

test "a contact is drawn in its place, with its number and channel" {
  picture = draw(
    "strip S contacts=2 cables=1\nunplugged S/1 S/2\ngrid G rows=2 columns=3 first=bottom-right along=columns cables=2\nunplugged G/1"
  )
  expect text_at(picture, 164, 99) == "1" and text_at(picture, 164, 112) == "no ch"
  expect text_at(picture, 100, 99) == "3" and text_at(picture, 100, 112) == "ch 1"
  expect text_at(picture, 36, 99) == "5" and text_at(picture, 36, 112) == "ch 3"
  expect picture.contains("G/3: G5..6 in bank A, sockets 3..4")
}

test "a faulty contact is red, and no line leads to it" {
  picture = draw("strip S contacts=4\nfaulty S2")
  expect picture.count(faulty_red) == 1 and picture.count("<line") == 1
}
