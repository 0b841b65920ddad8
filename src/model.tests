// Random descriptions, each with what it should mean. This is a plain model of SPEC.md and
// NOTES.md, so it shares no code with the program.
import random

// All that the model knows about a contact.
pub data Disc {
  label: Text,
  electrode: Text,
  number: Int,
  row: Int,
  column: Int,
  cable: Text = "",
  pin: Int = 0,
  is_plugged: Bool = true,
  is_faulty: Bool = false,
}

// A cable, which carries its electrode's contacts from `first` to `last`.
pub data Cord { name: Text, electrode: Text, pins: Int, first: Int, last: Int, is_plugged: Bool }

pub data Rack { name: Text, sockets: Int }

// Contacts that are averaged together, by their labels.
pub data Team { name: Text, labels: List<Text> }

// A description, and the equipment that it should mean.
pub data Ward {
  text: Text = "",
  banks: List<Rack> = [],
  electrodes: List<Text> = [],
  cables: List<Cord> = [],
  discs: List<Disc> = [],
  groups: List<Team> = [],
  is_contact_first: Bool = false,
}

pub fn Disc.works(self) -> Bool { @is_plugged and not @is_faulty }

pub fn random_ward(seed: u64) -> Ward {
  var rng = random.new(seed), ward = Ward {}
  for name in ["G", "GG", "H'"][..1 + rng.below(3)] { ward.add_electrode(name, edit rng) }
  for _ in 0..rng.below(3) {
    labels = ward.add_contact_line("faulty", edit rng)
    for edit disc in ward.discs {
      if labels.has(disc.label) { disc.is_faulty = true }
    }
  }

  for name in ["Some", "Tip2", "Rest"][..rng.below(4)] {
    labels = ward.add_contact_line("group {name}", edit rng)
    ward.groups.push(Team { name, labels })
  }

  ward.is_contact_first = rng.below(2) == 0
  if ward.is_contact_first {
    ward.text += "polarity contact-minus-average\n"
  } else if rng.below(2) == 0 {
    ward.text += "polarity average-minus-contact\n"
  }

  // Small wards mostly fit in order by chance, so those get a second draw.
  ward.banks = random_banks(ward.pins(), edit rng)
  if ward.banks_in_order() is not none { ward.banks = random_banks(ward.pins(), edit rng) }
  for bank in ward.banks { ward.text += "bank {bank.name} sockets={bank.sockets}\n" }
  ward
}

fn random_banks(cables: [Int], edit rng: random.Rng) -> List<Rack> {
  sizes = random_bank_sizes(cables, edit rng)
  List.filled_by(sizes.size, index => Rack { name: "B{index}", sockets: sizes[index] })
}

// Most of these are cut to fit some way of dealing out the cables, whatever their listed
// order. Some then have a socket moved, after which there may be no fit.
fn random_bank_sizes(cables: [Int], edit rng: random.Rng) -> List<Int> {
  style = rng.below(6)
  if style == 0 { return List.filled_by(10, _ => 11 + rng.below(9)) }
  var banks = List.filled(2 + rng.below(3), 0)
  for pins in cables { banks[rng.below(banks.size)] += pins }
  if style == 1 { banks[rng.below(banks.size)] += 1 }
  if style == 2 {
    banks[rng.below(banks.size)] -= 1
    banks[rng.below(banks.size)] += rng.below(2)
  }

  banks.retain(sockets => sockets > 0)
  if banks.is_empty() { [1] } else { banks }
}

fn count_up(count: Int, is_backward: Bool) -> List<Int> {
  List.filled_by(count, at => if is_backward { count - at } else { at + 1 })
}

// Adds a random strip or grid, whose contacts it numbers by walking over them.
fn Ward.add_electrode(edit self, name: Str, edit rng: random.Rng) {
  is_strip = rng.below(3) == 0
  rows = if is_strip { 1 } else { 1 + rng.below(4) }
  columns = 1 + rng.below(if is_strip { 12 } else { 4 })
  side = if rng.below(2) == 0 { "left" } else { "right" }
  end = if rng.below(2) == 0 { "top" } else { "bottom" }
  along = if is_strip or rng.below(2) == 0 { "rows" } else { "columns" }
  snake = if rng.below(2) == 0 { "yes" } else { "no" }
  omits_default = rng.below(2) == 0
  if is_strip {
    @text += "strip {name} contacts={columns}"
    if side == "right" or not omits_default { @text += " first={side}" }
  } else {
    @text += "grid {name} rows={rows} columns={columns} first={end}-{side} along={along}"
    if snake == "yes" or not omits_default { @text += " snake={snake}" }
  }

  down = count_up(rows, end == "bottom")
  across = count_up(columns, side == "right")
  var steps = if along == "rows" { copy across } else { copy down }
  var discs = List<Disc>()
  for line in if along == "rows" { down } else { across } {
    for step in steps {
      (row, column) = if along == "rows" { (line, step) } else { (step, line) }
      number = discs.size + 1
      discs.push(Disc { label: "{name}{number}", electrode: name, number, row, column })
    }

    if snake == "yes" { steps.reverse() }
  }

  @add_cables(name, edit discs, edit rng)
  for edit disc in discs {
    disc.is_faulty = rng.below(8) == 0
    if disc.is_faulty { @text += "faulty {disc.label}\n" }
  }

  @electrodes.push(name)
  @discs.append(discs)
}

// Ends an electrode's line with one size of cable, a list of sizes or none, and unplugs some.
fn Ward.add_cables(edit self, electrode: Str, edit discs: List<Disc>, edit rng: random.Rng) {
  style = rng.below(6)
  (is_default, is_list) = (style == 0, style >= 3)
  var sizes: List<Int> = [if is_default { discs.size } else { 1 + rng.below(6) }]
  while sizes.sum() < discs.size {
    sizes.push(if is_list { 1 + rng.below(6) } else { sizes[0] })
  }

  written = if is_list { sizes.map(size => "{size}").join(",") } else { "{sizes[0]}" }
  @text += if is_default { "\n" } else { " cables={written}\n" }

  var done = 0
  for index, pins in sizes {
    name = "{electrode}/{index + 1}"
    is_plugged = rng.below(6) > 0
    if not is_plugged { @text += "unplugged {name}\n" }
    last = min(done + pins, discs.size)
    @cables.push(Cord { name, electrode, pins, first: done + 1, last, is_plugged })
    for pin in 1..=last - done {
      edit disc = discs[done]
      disc.cable = name
      disc.pin = pin
      disc.is_plugged = is_plugged
      done += 1
    }
  }
}

// Adds a line of single contacts, ranges and whole electrodes, which may overlap. Returns the
// labels that it names.
fn Ward.add_contact_line(edit self, start: Str, edit rng: random.Rng) -> List<Text> {
  var line = "{start}", labels = List<Text>()
  for _ in 0..1 + rng.below(if start == "faulty" { 2 } else { 6 }) {
    electrode = @electrodes[rng.below(@electrodes.size)]
    count = @discs.count(disc => disc.electrode == electrode)
    low = 1 + rng.below(count)
    high = low + rng.below(count - low + 1)
    (word, first, last) = match rng.below(8) {
      0 => ("{electrode}", 1, count)
      1..=3 => ("{electrode}{low}..{high}", low, high)
      else => ("{electrode}{low}", low, low)
    }

    line += " {word}"
    for number in first..=last { labels.push("{electrode}{number}") }
  }

  @text += "{line}\n"
  labels
}

pub fn Ward.common_team(self) -> Team {
  Team { name: "all", labels: @discs.map(disc => copy disc.label) }
}

pub fn Ward.electrode_teams(self) -> List<Team> {
  @electrodes.map(name => Team {
    name,
    labels: @discs.filter(disc => disc.electrode == name).map(disc => copy disc.label),
  })
}

pub fn Ward.working(self, team: Team) -> List<Disc> {
  @discs.filter(disc => disc.works() and team.labels.has(disc.label))
}

// Every two contacts that are side by side, the one with the lower number first.
pub fn Ward.touching(self) -> List<(Disc, Disc)> {
  var pairs = List<(Disc, Disc)>()
  for index, a in @discs {
    for b in @discs[index + 1..] {
      if a.electrode == b.electrode and (a.row - b.row).abs() + (a.column - b.column).abs() == 1 {
        pairs.push((a, b))
      }
    }
  }

  pairs
}

pub fn Ward.plugged(self) -> List<Cord> { @cables.filter(cable => cable.is_plugged) }

fn Ward.pins(self) -> List<Int> { @plugged().map(cable => cable.pins) }

// The bank of each plugged cable, if each can go in the first one that has room.
pub fn Ward.banks_in_order(self) -> List<Text>? {
  var room = copy @banks, chosen = List<Text>()
  for pins in @pins() {
    edit bank = try room.first_where(each => each.sockets >= pins)
    bank.sockets -= pins
    chosen.push(bank.name)
  }

  chosen
}

// Follows every amount of room that the banks could have left after each cable.
pub fn Ward.can_fit(self) -> Bool {
  if @banks_in_order() is not none { return true }
  var rooms = Set.of([@banks.map(bank => bank.sockets)])
  for pins in @pins() {
    var next = Set<List<Int>>()
    for room in rooms {
      for bank in 0..room.size {
        var left = copy room
        left[bank] -= pins
        if left[bank] >= 0 { _ = next.add(left.sorted()) }
      }
    }

    rooms = next
  }

  not rooms.is_empty()
}

// Numbers as they're printed, such as 5 or 5..8.
pub fn span(first: Int, last: Int) -> Text {
  if first == last { "{first}" } else { "{first}..{last}" }
}

pub fn Cord.contacts(self) -> Text { "{@electrode}{span(@first, @last)}" }

// One socket, and what's in it. `pin` is 0 if it's empty.
pub data Seat { channel: Int, bank: Text, socket: Int, cable: Cord?, pin: Int, disc: Disc? }

// Every socket, given the bank of each plugged cable. Any choice that fits will do, unless the
// cables fit in order.
pub fn Ward.seats(self, chosen: [Text]) -> List<Seat> {
  if @banks_in_order() is some(in_order) { expect chosen == in_order }
  var seats = List<Seat>()
  for bank in @banks {
    var held = List<(Cord?, Int)>()
    for index, cable in @plugged() {
      if chosen[index] != bank.name { continue }
      for pin in 1..=cable.pins { held.push((cable, pin)) }
    }

    expect held.size <= bank.sockets
    held.grow_to(bank.sockets, (none, 0))
    for at, (cable, pin) in held {
      disc = @discs.first_where(each => each.cable == cable?.name and each.pin == pin)
      seats.push(Seat {
        channel: seats.size + 1,
        bank: bank.name,
        socket: at + 1,
        cable,
        pin,
        disc,
      })
    }
  }

  seats
}

test "the random descriptions often need their cables rearranged, and sometimes can't fit" {
  wards = List.filled_by(200, seed => random_ward(u64(seed)))
  expect wards.count(ward => ward.banks_in_order() is not none) > 50
  expect wards.count(ward => ward.banks_in_order() is none and ward.can_fit()) > 40
  expect wards.count(ward => not ward.can_fit()) > 10
}
