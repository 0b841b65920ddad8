// Reads the diagrams as a person would, by what's drawn where, and checks them against the model.
import ./drawing { faulty_red }
import ./model { Cord, Disc, Seat, Sight, Ward, span }
import ./run_files { contents }
import ./shapes { Shape, shapes_in }
import ./trials { Trial, trial }

// A contact's circle or a socket's box, with the words inside it from the top down.
data Mark { x: Int, y: Int, fill: Text, is_dashed: Bool, words: List<Text> }

// An electrode or a bank, whose shapes all have the same origin.
data Sketch { title: Text, detail: Text, shapes: List<Shape> }

fn sketches(picture: Str) -> List<Sketch> {
  drawn = shapes_in(picture)
  var found = List<Sketch>()
  for index, shape in drawn {
    if not shape.source.starts_with("<text y=") { continue }
    rest = drawn[index + 3..]
    end = rest.find_where(each => each.source == "</g>") else panic("a panel isn't closed")
    found.push(Sketch {
      title: shape.words(),
      detail: drawn[index + 1].words(),
      shapes: rest[..end],
    })
  }

  found
}

fn Sketch.words_within(self, left: Int, top: Int, width: Int, height: Int) -> List<Text> {
  @shapes
    .filter(
      shape => shape.is_a("text")
        and left <= shape.number("x") < left + width
        and top <= shape.number("y") < top + height
    )
    .sorted_by(shape => shape.number("y"))
    .map(shape => shape.words())
}

// What's outside the outline could be covered by the next panel.
fn Sketch.expect_in_outline(self, left: Int, top: Int, width: Int, height: Int) {
  expect 0 <= left and left + width <= @shapes[0].number("width")
  expect 0 <= top and top + height <= @shapes[0].number("height")
}

// The outline and the key have no dash pattern, not even "none".
fn Sketch.marks(self) -> List<Mark> {
  @shapes.filter_map(shape => {
    is_dashed = (try shape.get("stroke-dasharray")) != "none"
    fill = try shape.get("fill")
    if shape.is_a("circle") {
      (x, y, r) = (shape.number("cx"), shape.number("cy"), shape.number("r"))
      @expect_in_outline(x - r, y - r, 2 * r, 2 * r)
      Mark { x, y, fill, is_dashed, words: @words_within(x - r, y - r, 2 * r, 2 * r) }
    } else {
      (x, y) = (shape.number("x"), shape.number("y"))
      (width, height) = (shape.number("width"), shape.number("height"))
      @expect_in_outline(x, y, width, height)
      Mark { x, y, fill, is_dashed, words: @words_within(x, y, width, height) }
    }
  })
}

// The numbers of the contacts at the two ends of each line.
fn Sketch.joins(self, marks: [Mark]) -> List<List<Text>> {
  @shapes.filter(shape => shape.is_a("line")).map(line => {
    ends = [(line.number("x1"), line.number("y1")), (line.number("x2"), line.number("y2"))]
    marks.filter(mark => ends.has((mark.x, mark.y))).map(mark => copy mark.words[0]).sorted()
  })
}

// Each cable's caption, with the color of the dot before it.
fn Sketch.key(self) -> List<(Text, Text)> {
  var entries = List<(Text, Text)>()
  for index, shape in @shapes {
    if shape.is_a("circle") and shape.get("stroke-dasharray") is none {
      entries.push((@shapes[index + 1].words(), shape.get("fill") else panic("no fill")))
    }
  }

  entries
}

fn color_of(cable: Str, key: [(Text, Text)]) -> Text? {
  (try key.first_where(((words, _)) => words.starts_with("{cable}:"))).1
}

// Which of the distinct positions this one is, counting from 1.
fn rank(position: Int, positions: [Int]) -> Int {
  Set.of(positions).count(each => each <= position)
}

fn caption(cable: Cord, seats: [Seat]) -> Text {
  first = seats.first_where(seat => seat.cable == cable) else panic("the cable has no socket")
  noun = if cable.pins == 1 { "socket" } else { "sockets" }
  "{cable.name}: {cable.contacts()} in bank {first.bank}, {noun} {span(first.socket, first.socket + cable.pins - 1)}"
}

fn expect_contact(disc: Disc, seats: [Seat], marks: [Mark], key: [(Text, Text)]) {
  (xs, ys) = (marks.map(mark => mark.x), marks.map(mark => mark.y))
  mark = marks.first_where(each => rank(each.y, ys) == disc.row and rank(each.x, xs) == disc.column)
    else panic("nothing is drawn in a contact's place")
  seat = seats.first_where(each => each.disc == disc)
  channel: Text = if seat is some(found) { "ch {found.channel}" } else { "no ch" }
  expect mark.words == ["{disc.number}", channel]
  expect mark.is_dashed == not disc.is_plugged
  expect (mark.fill == faulty_red) == disc.is_faulty
  if disc.works() { expect mark.fill == color_of(disc.cable, key) }
}

fn expect_electrode(ward: Ward, seats: [Seat], sketch: Sketch) {
  marks = sketch.marks()
  key = sketch.key()
  discs = ward.discs.filter(disc => disc.electrode == sketch.title)
  expect marks.size == discs.size
  for disc in discs { expect_contact(disc, seats, marks, key) }

  compared = ward.touching()
    .filter(((a, b)) => a.electrode == sketch.title and a.works() and b.works())
    .map(((a, b)) => ["{a.number}", "{b.number}"].sorted())
  expect sketch.joins(marks).sorted() == compared.sorted()

  cables = ward.plugged().filter(cable => cable.electrode == sketch.title)
  expect key.map(((words, _)) => copy words).sorted()
    == cables.map(cable => caption(cable, seats)).sorted()
}

test "the electrode diagram agrees with the model" (seed: u64) {
  Trial { ward, wired, seats, .. } = trial(seed) else return
  drawn = sketches(contents(wired, "electrodes.svg"))
  expect drawn.map(sketch => copy sketch.title) == ward.electrodes
  for sketch in drawn { expect_electrode(ward, seats, sketch) }
}

// `previous` is the socket before it in its bank.
fn expect_socket(seat: Seat, previous: Seat?, mark: Mark, sketch: Sketch, key: [(Text, Text)]) {
  label: Text = seat.disc?.label
    else seat.aux
    else if seat.cable is none { seat.sight().name } else { "spare" }
  expect mark.words == ["{seat.socket}", label, "ch {seat.channel}"]
  expect mark.is_dashed == (seat.sight() is :empty | :held)
  expect (mark.fill == faulty_red) == (seat.disc?.is_faulty else false)
  if seat.cable is some(cable) and mark.fill != faulty_red {
    expect mark.fill == color_of(cable.name, key)
  }

  above = sketch.words_within(mark.x, mark.y - 12, 1, 12)
  if seat.cable is some(cable) and seat.pin == 1 {
    expect above == [copy cable.name]
  } else if seat.sight() is :aux {
    expect above == ["aux"]
  } else if seat.sight() is :held
      and seat.owner is some(owner)
      and (previous?.sight() != :held or previous?.owner != owner) {
    expect above == ["for {owner}"]
  } else {
    expect above.is_empty()
  }
}

test "the bank diagram agrees with the model" (seed: u64) {
  Trial { ward, wired, seats, .. } = trial(seed) else return
  drawn = sketches(contents(wired, "banks.svg"))
  expect drawn.map(sketch => copy sketch.title) == ward.banks.map(bank => "Bank {bank.name}")

  // A cable has the same color in both diagrams.
  key = sketches(contents(wired, "electrodes.svg")).flat_map(sketch => sketch.key())
  for index, sketch in drawn {
    sockets = seats.filter(seat => seat.bank == ward.banks[index].name)
    noun = if sockets.size == 1 { "socket" } else { "sockets" }
    expect sketch.detail == "{sockets.size} {noun}, from channel {sockets[0].channel}"
    marks = sketch.marks().sorted_by(mark => (mark.y, mark.x))
    expect marks.size == sockets.size
    for at, seat in sockets {
      expect_socket(seat, sockets.get(at - 1), marks[at], sketch, key)
    }
  }
}

test "each kind of socket has its own look, and is in the key only if it's drawn" (seed: u64) {
  Trial { wired, seats, .. } = trial(seed) else return
  picture = contents(wired, "banks.svg")
  marks = sketches(picture).flat_map(sketch => sketch.marks().sorted_by(mark => (mark.y, mark.x)))
  var sights = Map<Text, Sight>()
  for index, seat in seats {
    shown = sights.get_or_insert(marks[index].fill, seat.sight())
    expect shown == seat.sight()
  }

  for sight in [Sight.aux, Sight.dead, Sight.held] {
    expect picture.contains(": {sight.name}") == seats.any(seat => seat.sight() == sight)
  }
}
