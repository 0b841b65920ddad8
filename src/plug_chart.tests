import server/scenarios { run_command }
import ./main { expect_chart, ward, ward_with_auxes, warning, with_description }
import ./model { Seat, span }
import ./run_files { body }
import ./trials { Trial, trial }

test "prints the plug chart" with scenarios {
  chart = """
    Bank  Sockets  Channels  Cable    Contacts  Notes
    A     1..3     1..3      G/1      G1..3
    A     4..6     4..6      G/2      G4..6
    A     7..8     7..8      (empty)

    B     1..4     9..12     S/1      S1..3     1 spare pin at the end
    B     5..8     13..16    (empty)

    """
  expect_chart(ward, chart)
}

test "the chart shows faulty contacts and unplugged cables" with scenarios {
  chart = """
    Bank  Sockets  Channels  Cable    Contacts  Notes
    A     1..3     1..3      G/2      G4..6
    A     4..7     4..7      S/1      S1..3     faulty: S2 S3; 1 spare pin at the end
    A     8        8         (empty)

    B     1..8     9..16     (empty)

    -     -        -         G/1      G1..3     leave unplugged

    """
  expect_chart("{ward}\nfaulty S2..3\nunplugged G/1", chart, warning("S"))
}

test "the chart names a faulty contact on a cable's first or last pin" with scenarios {
  with_description("{ward}\nfaulty G1 G3..4", () => {
    chart = run_command("in").stdout
    expect chart.contains("G1..3     faulty: G1 G3\n") and chart.contains("G4..6     faulty: G4\n")
  })
}

test "each aux has its own row in the chart" with scenarios {
  chart = """
    Bank  Sockets  Channels  Cable    Contacts  Notes
    A     1        1         (aux)    REF
    A     2..3     2..3      T/1      T1..2
    A     4..11    4..11     G/2      G9..16
    A     12..16   12..16    (empty)

    B     1..8     17..24    G/1      G1..8
    B     9..14    25..30    S/1      S1..4     2 spare pins at the end
    B     15       31        (empty)
    B     16       32        (aux)    ECG1

    """
  expect_chart(ward_with_auxes, chart)
}

test "the chart has separate rows for held, dead and other empty sockets" with scenarios {
  text = """
    bank A sockets=20
    strip S contacts=6
    strip T contacts=4
    strip U contacts=2
    unplugged S/1
    plug S/1 bank=A socket=4
    dead A 6
    dead A 19..20
    dead A 20
    """
  chart = """
    Bank  Sockets  Channels  Cable    Contacts  Notes
    A     1..2     1..2      U/1      U1..2
    A     3        3         (empty)
    A     4..5     4..5      (empty)            held for S/1
    A     6        6         (dead)
    A     7..9     7..9      (empty)            held for S/1
    A     10..13   10..13    T/1      T1..4
    A     14..18   14..18    (empty)
    A     19..20   19..20    (dead)

    -     -        -         S/1      S1..6     leave unplugged

    """
  expect_chart(text, chart, warning("S"))
}

test "the chart shows a contact in a dead socket as faulty" with scenarios {
  text = """
    bank A sockets=16
    strip S contacts=4 cables=6
    strip T contacts=4
    faulty S4
    plug S/1 bank=A socket=1
    dead A 2
    dead A 6..7
    dead A 10
    """
  chart = """
    Bank  Sockets  Channels  Cable    Contacts  Notes
    A     1..6     1..6      S/1      S1..4     faulty: S2 S4; 2 spare pins at the end
    A     7        7         (dead)
    A     8..9     8..9      (empty)
    A     10       10        (dead)
    A     11..14   11..14    T/1      T1..4
    A     15..16   15..16    (empty)

    """
  expect_chart(text, chart)
}

fn vacant_words(seat: Seat) -> Text {
  if seat.aux is some(name) { return "(aux) {name}" }
  if seat.is_dead { return "(dead)" }
  if seat.owner is some(cable) { "(empty) held for {cable}" } else { "(empty)" }
}

// The chart's line for the sockets that one cable takes, or for some with no pins that are alike.
fn chart_line(run: [Seat]) -> Text {
  first = run[0]
  last = run[run.size - 1]
  position = "{first.bank} {span(first.socket, last.socket)} {span(first.channel, last.channel)}"
  cable = first.cable else return "{position} {vacant_words(first)}"
  faulty = run.filter_map(seat => seat.disc).filter(disc => disc.is_faulty)
  spare = run.count(seat => seat.disc is none)
  var notes = List<Text>()
  if not faulty.is_empty() {
    notes.push(" faulty: {faulty.map(disc => disc.label[..]).join(" ")}")
  }

  if spare == 1 { notes.push(" 1 spare pin at the end") }
  if spare > 1 { notes.push(" {spare} spare pins at the end") }
  "{position} {cable.name} {cable.contacts()}{notes.join(";")}"
}

test "the plug chart agrees with the model" (seed: u64) {
  Trial { ward: drawn, wired, seats, .. } = trial(seed) else return
  plugged = seats
    .chunks_by(seat => (copy seat.bank, "{seat.cable?.name else vacant_words(seat)}"))
    .map(run => chart_line(run))
  unplugged = drawn.cables
    .filter(cable => not cable.is_plugged)
    .map(cable => "- - - {cable.name} {cable.contacts()} leave unplugged")

  // The tests above have whole charts, with their spacing.
  lines = body(wired, "plug-chart.txt").filter(line => not line.is_blank())
  expect lines.map(line => line.words().list().join(" ")) == plugged + unplugged
}
