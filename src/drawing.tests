type Length = Int where 1 <= it <= 1500

// The number that follows a marker, such as "width='".
fn number_after(line: Str, marker: Str) -> Int {
  rest = line.cut_text(marker).1 else panic("the marker is missing")
  rest.split_in(ascii_set(" ')")).first()?.to_int() else panic("expected a number")
}

test "no panel covers another, or is cut off by the page's edge" (sizes: List<(Length, Length)>) {
  lines = page("Title", sizes.map(((width, height)) => Panel { width, height, shapes: [] }), [])
    .lines()
    .map(line => "{line}")
  corners = lines.filter(line => line.starts_with("<g ")).map(line => {
    x = number_after(line, "translate(")
    (x, number_after(line, "translate({x} "))
  })

  expect corners.size == sizes.size
  for index, (x, y) in corners {
    (width, height) = sizes[index]
    expect 0 <= x and x + width <= number_after(lines[0], " width='")
    expect 0 <= y and y + height <= number_after(lines[0], " height='")
    for earlier, (left, top) in corners[..index] {
      expect left + sizes[earlier].0 <= x or top + sizes[earlier].1 <= y
    }
  }
}
