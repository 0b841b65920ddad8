import ./description { Mistake }
import ./model { Disc, Seat, Team, Ward }
import ./run_files { File, body, contents }
import ./trials { ChannelRow, Trial, trial }
import ./wiring { wire }

test "the channel table has a row for every socket" {
  wired = wire("""
    bank A sockets=3
    bank B sockets=3
    grid G rows=2 columns=2 first=bottom-left along=columns cables=2,3
    faulty G3
    """)

  expect channels(wired) == """
    channel,label,status,bank,socket,cable,pin,electrode,contact,row,column
    1,G1,good,A,1,G/1,1,G,1,2,1
    2,G2,good,A,2,G/1,2,G,2,1,1
    3,unused.3,empty,A,3,,,,,,
    4,G3,faulty,B,1,G/2,1,G,3,2,2
    5,G4,good,B,2,G/2,2,G,4,1,2
    6,unused.6,spare,B,3,G/2,3,,,,

    """
}

test "the neighbor table says why a pair isn't compared" {
  wired = wire("""
    bank A sockets=6
    strip S contacts=3 cables=2
    grid G rows=2 columns=2 first=top-left along=columns
    faulty G4
    unplugged S/2
    """)

  expect neighbors(wired) == """
    first,second,first_channel,second_channel,along,status,recipe
    S1,S2,1,2,row,compared,S1-S2
    S2,S3,2,,row,unplugged,
    G1,G2,3,4,column,compared,G1-G2
    G3,G4,5,6,column,faulty,
    G1,G3,3,5,row,compared,G1-G3
    G2,G4,4,6,row,faulty,

    """
}

test "a pair is faulty if either contact is, even if one is also unplugged" {
  wired = wire("bank A sockets=6\nstrip S contacts=5 cables=1\nfaulty S1 S3\nunplugged S/3 S/4")
  expect neighbors(wired) == """
    first,second,first_channel,second_channel,along,status,recipe
    S1,S2,1,2,row,faulty,
    S2,S3,2,,row,faulty,
    S3,S4,,,row,faulty,
    S4,S5,,3,row,unplugged,

    """
}

test "a weight table has a column for every channel" {
  wired = wire("bank A sockets=3\nbank B sockets=2\nstrip S contacts=4 cables=2\nfaulty S1")
  var table = List<u8>()
  write_weights(wired, montage.bipolar(wired), bytes => table.extend(bytes))
  expect table.utf8() == """
    recipe,divisor,S1,S2,unused.3,S3,S4
    S2-S3,1,0,1,0,-1,0
    S3-S4,1,0,0,0,1,-1

    """
}

test "an aux has its own label and status, and no weight" {
  wired = wire("bank A sockets=3\nstrip S contacts=2\naux ECG bank=A socket=1")
  expect channels(wired).lines()[1] == "1,ECG,aux,A,1,,,,,,"
  var table = List<u8>()
  write_weights(wired, montage.bipolar(wired), bytes => table.extend(bytes))
  expect table.utf8() == "recipe,divisor,ECG,S1,S2\nS1-S2,1,0,1,-1\n"
}

test "a dead socket's status is dead only if it has no pin" {
  wired = wire("""
    bank A sockets=6
    strip S contacts=2 cables=3
    strip T contacts=2
    dead A 2..5
    plug S/1 bank=A socket=1
    plug T/1 bank=A socket=5
    unplugged T/1
    """)

  expect channels(wired) == """
    channel,label,status,bank,socket,cable,pin,electrode,contact,row,column
    1,S1,good,A,1,S/1,1,S,1,1,1
    2,S2,faulty,A,2,S/1,2,S,2,1,2
    3,unused.3,spare,A,3,S/1,3,,,,
    4,unused.4,dead,A,4,,,,,,
    5,unused.5,dead,A,5,,,,,,
    6,unused.6,empty,A,6,,,,,,

    """
  expect neighbors(wired).ends_with("S1,S2,1,2,row,faulty,\nT1,T2,,,row,unplugged,\n")
}

fn model_channels(seats: [Seat]) -> List<Text> {
  seats.map(seat => {
    lead = if seat.cable is some(cable) { "{cable.name},{seat.pin}" } else { "," }
    socket = "{seat.bank},{seat.socket},{lead}"
    if seat.disc is some(disc) {
      status = if disc.is_faulty { "faulty" } else { "good" }
      "{seat.channel},{disc.label},{status},{socket},{disc.electrode},{disc.number},{disc.row},{disc.column}"
    } else {
      status = match seat.sight() {
        :pin => "spare"
        :aux => "aux"
        :dead => "dead"
        :held | :empty => "empty"
      }

      label: Text = seat.aux else "unused.{seat.channel}"
      "{seat.channel},{label},{status},{socket},,,,"
    }
  })
}

test "the channel table agrees with the model" (seed: u64) {
  Trial { wired, seats, .. } = trial(seed) else return
  expect body(wired, "channels.csv") == model_channels(seats)
}

fn number(cell: Str) -> Int { cell.to_int() else panic("expected a number") }

// A recipe in words, with its weights that aren't zero in the order of their labels.
fn recipe_text(name: Str, divisor: Int, weights: [(Text, Int)]) -> Text {
  "{name} = {weights.filter(((_, weight)) => weight != 0).sorted()} / {divisor}"
}

fn read_recipes(text: Str, channels: [ChannelRow]) -> List<Text> {
  rows = csv.rows(text, ',')
  labels = rows[0][2..]
  expect labels == channels.map(row => copy row.label)
  var recipes = List<Text>()
  for row in rows[1..] {
    expect row.size == rows[0].size and row[2..].sum(cell => number(cell)) == 0
    weights = List.filled_by(labels.size, at => (copy labels[at], number(row[at + 2])))
    recipes.push(recipe_text(row[0], number(row[1]), weights))
  }

  recipes.sorted()
}

fn model_bipolar(ward: Ward) -> List<Text> {
  ward.touching()
    .filter(((a, b)) => a.works() and b.works())
    .map(((a, b)) => recipe_text("{a.label}-{b.label}", 1, [(a.label, 1), (b.label, -1)]))
    .sorted()
}

fn model_averages(ward: Ward, teams: [Team]) -> List<Text> {
  var recipes = List<Text>()
  for team in teams {
    group = ward.working(team)
    if group.size < 2 { continue }
    for disc in group {
      (name, sign) = if ward.is_contact_first {
        ("{disc.label}-avg({team.name})", -1)
      } else {
        ("avg({team.name})-{disc.label}", 1)
      }

      weights = group.map(
        other => (copy other.label, sign * if other == disc { 1 - group.size } else { 1 })
      )
      recipes.push(recipe_text(name, group.size, weights))
    }
  }

  recipes.sorted()
}

test "the weight tables agree with the model" (seed: u64) {
  Trial { ward, wired, channels, .. } = trial(seed) else return
  expect read_recipes(contents(wired, "weights-bipolar.csv"), channels) == model_bipolar(ward)
  expect read_recipes(contents(wired, "weights-common-average.csv"), channels)
    == model_averages(ward, [ward.common_team()])
  expect read_recipes(contents(wired, "weights-electrode-average.csv"), channels)
    == model_averages(ward, ward.electrode_teams())
  expect read_recipes(contents(wired, "weights-group-average.csv"), channels)
    == model_averages(ward, ward.groups)
}

// The test above holds the whole numbers to the model.
test "each row in decimals is the whole numbers' row divided, and adds up to zero" (seed: u64) {
  Trial { ward, wired, .. } = trial(seed) else return
  (text, places) = ward.text_with_decimals(seed)
  divided = wire(text)
  for table in ["bipolar", "common-average", "electrode-average", "group-average"] {
    whole = csv.rows(contents(wired, "weights-{table}.csv"), ',')
    rows = contents(divided, "weights-{table}.csv").lines().map(line => line.split(',').list())
    expect rows.size == whole.size and rows[0].join(",") == whole[0].join(",")
    for index in 1..rows.size {
      (row, exact) = (rows[index], whole[index])
      expect row.size == exact.size and row[0] == exact[0] and row[1] == "1"
      for at in 2..row.size {
        expect model.decimal_cells(number(exact[at]), number(exact[1]), places).has(row[at])
      }

      expect row[2..].sum(cell => number(cell.replace(".", ""))) == 0
    }
  }
}

// Empty if the contact has no channel.
fn channel_of(disc: Disc, seats: [Seat]) -> Text {
  if seats.first_where(each => each.disc == disc) is some(seat) { "{seat.channel}" } else { "" }
}

test "the neighbor table agrees with the model" (seed: u64) {
  Trial { ward, wired, seats, .. } = trial(seed) else return
  rows = ward.touching().map(((a, b)) => {
    along = if a.row == b.row { "row" } else { "column" }
    outcome: Text = if a.works() and b.works() {
      "compared,{a.label}-{b.label}"
    } else if a.is_faulty or b.is_faulty {
      "faulty,"
    } else {
      "unplugged,"
    }

    "{a.label},{b.label},{channel_of(a, seats)},{channel_of(b, seats)},{along},{outcome}"
  })

  expect body(wired, "neighbors.csv").sorted() == rows.sorted()
}

// Every label and recipe's name in the weight tables. It's empty if the description is refused.
fn signal_names(text: Str) -> List<Text> {
  wired = wire(text) catch Mistake(_) { return [] }
  tables = File.all
    .filter(file => file.file_name.starts_with("weights-"))
    .map(file => csv.rows(contents(wired, file.file_name), ','))
  var names = copy tables[0][0][2..]
  for rows in tables { names.append(rows[1..].map(row => copy row[0])) }
  names.map(name => name.lower_ascii())
}

const not_letters = ascii_set_where(c => not c.is_letter())

// A new name is likeliest to clash with a word that the tables already use, so each is tried.
test "no two signals have the same name, whatever the electrodes and groups are called" {
  start = "bank A sockets=8\nstrip S contacts=3\ngroup Tip S1..2"
  taken = signal_names(start).join(" ")
  expect taken.contains("avg(tip)")
  word = each(Set.of(taken.split_in(not_letters).map(part => "{part}")).keys())
  name = each(word, word.upper_ascii())
  names = signal_names("{start}\n{each("group {name} S2..3", "strip {name} contacts=2")}")
  expect names.filter(one => names.count(other => other == one) > 1) == []
}
