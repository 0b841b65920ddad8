// Checks the files against the plain model in model.tests.
import csv
import ./description { Mistake }
import ./model { Disc, Seat, Team, Ward, span }
import ./placement { Misfit }
import ./wiring { wire }

// Files are looked up by name, since that's how a user tells them apart.
pub fn contents(wired: Wiring, name: Str) -> Text {
  file = File.named(name) else panic("there's no such file")
  var bytes = List<u8>()
  run_files.write(wired, file, piece => bytes.extend(piece))
  bytes.into_text() else panic("the file isn't UTF-8")
}

// The lines below a table's header.
fn body(wired: Wiring, name: Str) -> List<Text> {
  contents(wired, name).lines()[1..].map(line => "{line}")
}

fn number(cell: Str) -> Int { cell.to_int() else panic("expected a number") }

pub data ChannelRow { channel: Int, label: Text, cable: Text? }

ChannelRow is csv.Csv

fn model_channels(seats: [Seat]) -> List<Text> {
  seats.map(seat => {
    lead = if seat.cable is some(cable) { "{cable.name},{seat.pin}" } else { "," }
    socket = "{seat.bank},{seat.socket},{lead}"
    if seat.disc is some(disc) {
      status = if disc.is_faulty { "faulty" } else { "good" }
      "{seat.channel},{disc.label},{status},{socket},{disc.electrode},{disc.number},{disc.row},{disc.column}"
    } else {
      status = match seat.sight() {
        :pin => "spare"
        :aux => "aux"
        :dead => "dead"
        :held | :empty => "empty"
      }

      label: Text = seat.aux else "unused.{seat.channel}"
      "{seat.channel},{label},{status},{socket},,,,"
    }
  })
}

// A recipe in words, with its weights that aren't zero in the order of their labels.
fn recipe_text(name: Str, divisor: Int, weights: [(Text, Int)]) -> Text {
  "{name} = {weights.filter(((_, weight)) => weight != 0).sorted()} / {divisor}"
}

fn read_recipes(text: Str, channels: [ChannelRow]) -> List<Text> {
  rows = csv.rows(text, ',')
  labels = rows[0][2..]
  expect labels == channels.map(row => copy row.label)
  var recipes = List<Text>()
  for row in rows[1..] {
    expect row.size == rows[0].size and row[2..].sum(cell => number(cell)) == 0
    weights = List.filled_by(labels.size, at => (copy labels[at], number(row[at + 2])))
    recipes.push(recipe_text(row[0], number(row[1]), weights))
  }

  recipes.sorted()
}

fn model_bipolar(ward: Ward) -> List<Text> {
  ward.touching()
    .filter(((a, b)) => a.works() and b.works())
    .map(((a, b)) => recipe_text("{a.label}-{b.label}", 1, [(a.label, 1), (b.label, -1)]))
    .sorted()
}

fn model_averages(ward: Ward, teams: [Team]) -> List<Text> {
  var recipes = List<Text>()
  for team in teams {
    group = ward.working(team)
    if group.size < 2 { continue }
    for disc in group {
      (name, sign) = if ward.is_contact_first {
        ("{disc.label}-avg({team.name})", -1)
      } else {
        ("avg({team.name})-{disc.label}", 1)
      }

      weights = group.map(
        other => (copy other.label, sign * if other == disc { 1 - group.size } else { 1 })
      )
      recipes.push(recipe_text(name, group.size, weights))
    }
  }

  recipes.sorted()
}

// A random description, as the model and the program each understand it.
pub data Trial { ward: Ward, wired: Wiring, channels: List<ChannelRow>, seats: List<Seat> }

// Returns none if the cables are refused, as they must be exactly when there's no fit. The model
// takes only the loose cables' places from the program, and from the table that the user gets.
pub fn trial(seed: u64) -> Trial? {
  ward = model.random_ward(seed)
  wired = wire(ward.text) catch Misfit(_) {
    expect not ward.can_fit()
    return none
  }

  channels = csv.decode<ChannelRow>(contents(wired, "channels.csv"), ',')
  starts = ward.loose().map(cable => {
    row = channels.first_where(each => each.cable == cable.name) else panic("a cable is missing")
    row.channel
  })

  seats = ward.seats(starts)
  Trial { ward, wired, channels, seats }
}

test "the channel table agrees with the model" (seed: u64) {
  Trial { wired, seats, .. } = trial(seed) else return
  expect body(wired, "channels.csv") == model_channels(seats)
}

test "the weight tables agree with the model" (seed: u64) {
  Trial { ward, wired, channels, .. } = trial(seed) else return
  expect read_recipes(contents(wired, "weights-bipolar.csv"), channels) == model_bipolar(ward)
  expect read_recipes(contents(wired, "weights-common-average.csv"), channels)
    == model_averages(ward, [ward.common_team()])
  expect read_recipes(contents(wired, "weights-electrode-average.csv"), channels)
    == model_averages(ward, ward.electrode_teams())
  expect read_recipes(contents(wired, "weights-group-average.csv"), channels)
    == model_averages(ward, ward.groups)
}

// The test above holds the whole numbers to the model.
test "each row in decimals is the whole numbers' row divided, and adds up to zero" (seed: u64) {
  Trial { ward, wired, .. } = trial(seed) else return
  (text, places) = ward.text_with_decimals(seed)
  divided = wire(text)
  for table in ["bipolar", "common-average", "electrode-average", "group-average"] {
    whole = csv.rows(contents(wired, "weights-{table}.csv"), ',')
    rows = contents(divided, "weights-{table}.csv").lines().map(line => line.split(',').list())
    expect rows.size == whole.size and rows[0].join(",") == whole[0].join(",")
    for index in 1..rows.size {
      (row, exact) = (rows[index], whole[index])
      expect row.size == exact.size and row[0] == exact[0] and row[1] == "1"
      for at in 2..row.size {
        expect model.decimal_cells(number(exact[at]), number(exact[1]), places).has(row[at])
      }

      expect row[2..].sum(cell => number(cell.replace(".", ""))) == 0
    }
  }
}

// Empty if the contact has no channel.
fn channel_of(disc: Disc, seats: [Seat]) -> Text {
  if seats.first_where(each => each.disc == disc) is some(seat) { "{seat.channel}" } else { "" }
}

test "the neighbor table agrees with the model" (seed: u64) {
  Trial { ward, wired, seats, .. } = trial(seed) else return
  rows = ward.touching().map(((a, b)) => {
    along = if a.row == b.row { "row" } else { "column" }
    outcome: Text = if a.works() and b.works() {
      "compared,{a.label}-{b.label}"
    } else if a.is_faulty or b.is_faulty {
      "faulty,"
    } else {
      "unplugged,"
    }

    "{a.label},{b.label},{channel_of(a, seats)},{channel_of(b, seats)},{along},{outcome}"
  })

  expect body(wired, "neighbors.csv").sorted() == rows.sorted()
}

fn vacant_words(seat: Seat) -> Text {
  if seat.aux is some(name) { return "(aux) {name}" }
  if seat.is_dead { return "(dead)" }
  if seat.owner is some(cable) { "(empty) held for {cable}" } else { "(empty)" }
}

// The chart's line for the sockets that one cable takes, or for some with no pins that are alike.
fn chart_line(run: [Seat]) -> Text {
  first = run[0]
  last = run[run.size - 1]
  position = "{first.bank} {span(first.socket, last.socket)} {span(first.channel, last.channel)}"
  cable = first.cable else return "{position} {vacant_words(first)}"
  faulty = run.filter_map(seat => seat.disc).filter(disc => disc.is_faulty)
  spare = run.count(seat => seat.disc is none)
  var notes = List<Text>()
  if not faulty.is_empty() {
    notes.push(" faulty: {faulty.map(disc => disc.label[..]).join(" ")}")
  }

  if spare == 1 { notes.push(" 1 spare pin at the end") }
  if spare > 1 { notes.push(" {spare} spare pins at the end") }
  "{position} {cable.name} {cable.contacts()}{notes.join(";")}"
}

test "the plug chart agrees with the model" (seed: u64) {
  Trial { ward, wired, seats, .. } = trial(seed) else return
  plugged = seats
    .chunks_by(seat => (copy seat.bank, "{seat.cable?.name else vacant_words(seat)}"))
    .map(run => chart_line(run))
  unplugged = ward.cables
    .filter(cable => not cable.is_plugged)
    .map(cable => "- - - {cable.name} {cable.contacts()} leave unplugged")

  // main.tests has whole charts, with their spacing.
  lines = body(wired, "plug-chart.txt").filter(line => not line.is_blank())
  expect lines.map(line => line.words().list().join(" ")) == plugged + unplugged
}

// Every label and recipe's name in the weight tables. It's empty if the description is refused.
fn signal_names(text: Str) -> List<Text> {
  wired = wire(text) catch Mistake(_) { return [] }
  tables = File.all
    .filter(file => file.file_name.starts_with("weights-"))
    .map(file => csv.rows(contents(wired, file.file_name), ','))
  var names = copy tables[0][0][2..]
  for rows in tables { names.append(rows[1..].map(row => copy row[0])) }
  names.map(name => name.lower_ascii())
}

const not_letters = ascii_set_where(c => not c.is_letter())

// A new name is likeliest to clash with a word that the tables already use, so each is tried.
test "no two signals have the same name, whatever the electrodes and groups are called" {
  start = "bank A sockets=8\nstrip S contacts=3\ngroup Tip S1..2"
  taken = signal_names(start).join(" ")
  expect taken.contains("avg(tip)")
  word = each(Set.of(taken.split_in(not_letters).map(part => "{part}")).keys())
  name = each(word, word.upper_ascii())
  names = signal_names("{start}\n{each("group {name} S2..3", "strip {name} contacts=2")}")
  expect names.filter(one => names.count(other => other == one) > 1) == []
}

const example: [u8] = embed "../examples/ward.txt"

// Changes one byte, or cuts the text off there.
test "a damaged description is refused or used, and never crashes" (position: u16, byte: u8?) {
  var input = copy example
  index = Int(position) % input.size
  if byte is some(replacement) { input[index] = replacement } else { input.truncate(index) }
  wired = wire(input.utf8_lossy()) catch _ { return }
  for file in File.all { expect contents(wired, file.file_name).ends_with("\n") }
}
