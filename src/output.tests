// Checks the files against a plain model of the spec, which shares no code with the program.
import csv
import random
import ./description

// All that the model knows about a contact.
data Disc {
  label: Text,
  electrode: Text,
  row: Int,
  column: Int,
  cable: Text,
  pin: Int,
  is_plugged: Bool,
  is_faulty: Bool,
  is_in_group: Bool,
}

// A description, and the contacts that it should mean.
data Ward { text: Text = "", discs: List<Disc> = [] }

fn Disc.works(self) -> Bool { @is_plugged and not @is_faulty }

fn count_up(count: Int, is_backward: Bool) -> List<Int> {
  List.filled_by(count, at => if is_backward { count - at } else { at + 1 })
}

// Adds a random strip or grid, whose contacts it numbers by walking over them.
fn Ward.add_electrode(edit self, name: Str, edit rng: random.Rng) {
  is_strip = rng.below(3) == 0
  rows = if is_strip { 1 } else { 1 + rng.below(4) }
  columns = 1 + rng.below(4)
  side = if rng.below(2) == 0 { "left" } else { "right" }
  end = if rng.below(2) == 0 { "top" } else { "bottom" }
  along = if is_strip or rng.below(2) == 0 { "rows" } else { "columns" }
  snake = if rng.below(2) == 0 { "yes" } else { "no" }
  pins = 1 + rng.below(6)
  @text += if is_strip {
    "strip {name} contacts={columns} first={side} cables={pins}\n"
  } else {
    "grid {name} rows={rows} columns={columns} first={end}-{side} along={along} snake={snake} cables={pins}\n"
  }

  down = count_up(rows, end == "bottom")
  across = count_up(columns, side == "right")
  var steps = if along == "rows" { copy across } else { copy down }
  var number = 0, cable = 0, pin = pins, is_plugged = true
  for line in if along == "rows" { down } else { across } {
    for step in steps {
      if pin == pins {
        cable += 1
        pin = 0
        is_plugged = rng.below(6) > 0
        if not is_plugged { @text += "unplugged {name}/{cable}\n" }
      }

      number += 1
      pin += 1
      (row, column) = if along == "rows" { (line, step) } else { (step, line) }
      is_faulty = rng.below(5) == 0
      if is_faulty { @text += "faulty {name}{number}\n" }
      @discs.push(Disc {
        label: "{name}{number}",
        electrode: name,
        row,
        column,
        cable: "{name}/{cable}",
        pin,
        is_plugged,
        is_faulty,
        is_in_group: @discs.is_empty() or rng.below(2) == 0,
      })
    }

    if snake == "yes" { steps.reverse() }
  }
}

fn random_ward(seed: u64) -> Ward {
  var rng = random.new(seed), ward = Ward {}
  for name in ["G", "GG", "H'"][..1 + rng.below(3)] { ward.add_electrode(name, edit rng) }
  members = ward.discs.filter(disc => disc.is_in_group).map(disc => disc.label[..]).join(" ")
  ward.text += "group Some {members}\n"

  // No cable has over 6 pins, so each bank takes at least 6 of the 60 that there can be.
  for bank in 0..10 { ward.text += "bank B{bank} sockets={11 + rng.below(4)}\n" }
  ward
}

fn contents(wired: Wiring, file: File) -> Text {
  var bytes = List<u8>()
  write(wired, file, piece => bytes.extend(piece))
  bytes.into_text() else panic("the file isn't UTF-8")
}

fn number(cell: Str) -> Int { cell.to_int() else panic("expected a number") }

data ChannelRow {
  channel: Int,
  label: Text,
  status: Text,
  bank: Text,
  socket: Int,
  cable: Text?,
  pin: Int?,
  row: Int?,
  column: Int?,
}

ChannelRow is csv.Csv

fn expect_channels(ward: Ward, table: [ChannelRow]) {
  for index, row in table { expect row.channel == index + 1 }
  expect table.count(row => row.status is "good" | "faulty")
    == ward.discs.count(disc => disc.is_plugged)
  for disc in ward.discs {
    rows = table.filter(row => row.label == disc.label)
    expect rows.size == if disc.is_plugged { 1 } else { 0 }
    row = rows.first() else continue
    expect row.row == disc.row and row.column == disc.column
    expect row.cable == disc.cable and row.pin == disc.pin
    expect row.status == if disc.is_faulty { "faulty" } else { "good" }
    for other in table.filter(each => each.cable == disc.cable) {
      expect other.bank == row.bank and other.pin == disc.pin + other.socket - row.socket
    }
  }
}

// A recipe in words, with its weights that aren't zero in the order of their labels.
fn recipe_text(name: Str, divisor: Int, weights: [(Text, Int)]) -> Text {
  "{name} = {weights.filter(((_, weight)) => weight != 0).sorted()} / {divisor}"
}

fn read_recipes(text: Str, channels: [ChannelRow]) -> List<Text> {
  rows = csv.rows(text, ',')
  labels = rows[0][2..]
  expect labels == channels.map(row => copy row.label)
  var recipes = List<Text>()
  for row in rows[1..] {
    expect row.size == rows[0].size and row[2..].sum(cell => number(cell)) == 0
    weights = List.filled_by(labels.size, at => (copy labels[at], number(row[at + 2])))
    recipes.push(recipe_text(row[0], number(row[1]), weights))
  }

  recipes.sorted()
}

fn model_bipolar(discs: [Disc]) -> List<Text> {
  var recipes = List<Text>()
  for index, a in discs {
    for b in discs[index + 1..] {
      touches =
        a.electrode == b.electrode and (a.row - b.row).abs() + (a.column - b.column).abs() == 1
      if touches and a.works() and b.works() {
        recipes.push(recipe_text("{a.label}-{b.label}", 1, [(a.label, 1), (b.label, -1)]))
      }
    }
  }

  recipes.sorted()
}

// `group_of` names the group that a contact is in, if any.
fn model_averages(discs: [Disc], group_of: fn(Disc) -> Text?) -> List<Text> {
  var recipes = List<Text>()
  for disc in discs {
    name = group_of(disc) else continue
    group = discs.filter(other => other.works() and group_of(other) == name)
    if not disc.works() or group.size < 2 { continue }
    weights = group.map(other => (copy other.label, if other == disc { 1 - group.size } else { 1 }))
    recipes.push(recipe_text("avg({name})-{disc.label}", group.size, weights))
  }

  recipes.sorted()
}

test "the tables agree with a plain model" (seed: u64) {
  ward = random_ward(seed)
  wired = wiring.connect(description.parse(ward.text))
  channels = csv.decode<ChannelRow>(contents(wired, :channels), ',')
  expect_channels(ward, channels)
  expect read_recipes(contents(wired, :bipolar), channels) == model_bipolar(ward.discs)
  expect read_recipes(contents(wired, :common_average), channels)
    == model_averages(ward.discs, _ => "all")
  expect read_recipes(contents(wired, :electrode_average), channels)
    == model_averages(ward.discs, disc => disc.electrode)
  expect read_recipes(contents(wired, :group_average), channels)
    == model_averages(ward.discs, disc => if disc.is_in_group { "Some" } else { none })
}

const example: [u8] = embed "../examples/ward.txt"

// Changes one byte, or cuts the text off there.
test "a damaged description is refused or used, and never crashes" (position: u16, byte: u8?) {
  var input = copy example
  index = Int(position) % input.size
  if byte is some(replacement) { input[index] = replacement } else { input.truncate(index) }
  listed = description.parse(input.utf8_lossy()) catch _ { return }
  wired = wiring.connect(listed) catch _ { return }
  for file in File.all { expect contents(wired, file).ends_with("\n") }
}
