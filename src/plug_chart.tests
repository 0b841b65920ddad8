import ./model { Seat, span }
import ./run_files { body }
import ./trials { Trial, trial }

fn vacant_words(seat: Seat) -> Text {
  if seat.aux is some(name) { return "(aux) {name}" }
  if seat.is_dead { return "(dead)" }
  if seat.owner is some(cable) { "(empty) held for {cable}" } else { "(empty)" }
}

// The chart's line for the sockets that one cable takes, or for some with no pins that are alike.
fn chart_line(run: [Seat]) -> Text {
  first = run[0]
  last = run[run.size - 1]
  position = "{first.bank} {span(first.socket, last.socket)} {span(first.channel, last.channel)}"
  cable = first.cable else return "{position} {vacant_words(first)}"
  faulty = run.filter_map(seat => seat.disc).filter(disc => disc.is_faulty)
  spare = run.count(seat => seat.disc is none)
  var notes = List<Text>()
  if not faulty.is_empty() {
    notes.push(" faulty: {faulty.map(disc => disc.label[..]).join(" ")}")
  }

  if spare == 1 { notes.push(" 1 spare pin at the end") }
  if spare > 1 { notes.push(" {spare} spare pins at the end") }
  "{position} {cable.name} {cable.contacts()}{notes.join(";")}"
}

test "the plug chart agrees with the model" (seed: u64) {
  Trial { ward, wired, seats, .. } = trial(seed) else return
  plugged = seats
    .chunks_by(seat => (copy seat.bank, "{seat.cable?.name else vacant_words(seat)}"))
    .map(run => chart_line(run))
  unplugged = ward.cables
    .filter(cable => not cable.is_plugged)
    .map(cable => "- - - {cable.name} {cable.contacts()} leave unplugged")

  // Other tests have whole charts, with their spacing.
  lines = body(wired, "plug-chart.txt").filter(line => not line.is_blank())
  expect lines.map(line => line.words().list().join(" ")) == plugged + unplugged
}
