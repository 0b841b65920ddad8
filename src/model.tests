// Random descriptions, each with what it should mean. This is a plain model of SPEC.md and
// NOTES.md, so it shares no code with the program.
import random

// All that the model knows about a contact.
pub data Disc {
  label: Text,
  electrode: Text,
  number: Int,
  row: Int,
  column: Int,
  cable: Text = "",
  pin: Int = 0,
  is_plugged: Bool = true,
  is_faulty: Bool = false,
}

// A cable, which carries its electrode's contacts from `first` to `last`.
pub data Cord { name: Text, electrode: Text, pins: Int, first: Int, last: Int, is_plugged: Bool }

pub data Rack { name: Text, sockets: Int }

// Contacts that are averaged together, by their labels.
pub data Team { name: Text, labels: List<Text> }

// A description, and the equipment that it should mean.
pub data Ward {
  text: Text = "",
  banks: List<Rack> = [],
  electrodes: List<Text> = [],
  cables: List<Cord> = [],
  discs: List<Disc> = [],
  groups: List<Team> = [],
  is_contact_first: Bool = false,
  fixed: Map<Text, Int> = Map(),  // Pin 1's channel, by the cable's name.
  auxes: Map<Int, Text> = Map(),  // Names, by channel.
  dead: Set<Int> = Set(),         // Channels.
}

pub fn Disc.works(self) -> Bool { @is_plugged and not @is_faulty }

// A test that calls this runs twice: without plug, aux and dead lines, and with them.
pub fn random_ward(seed: u64) -> Ward {
  if each(false, true) { reserved_ward(seed) } else { plain_ward(seed) }
}

// The description with a decimals line added anywhere, and the places that it asks for.
pub fn Ward.text_with_decimals(self, seed: u64) -> (Text, Int) {
  var rng = random.new(seed), lines = @text.lines().map(line => "{line}\n")
  places = 4 + rng.below(6)
  lines.insert(rng.below(lines.size + 1), "decimals {places}\n")
  (lines.join(""), places)
}

// The cells that are less than one in the last place from weight / divisor, by long division.
pub fn decimal_cells(weight: Int, divisor: Int, places: Int) -> List<Text> {
  if weight == 0 { return ["0"] }
  var digits = weight.abs() / divisor, remainder = weight.abs() % divisor
  for _ in 0..places {
    digits = digits * 10 + remainder * 10 / divisor
    remainder = remainder * 10 % divisor
  }

  List.filled_by(if remainder == 0 { 1 } else { 2 }, more => {
    var cell = "{digits + more}".pad_start(places + 1, '0')
    cell.insert(1, ".")
    if weight < 0 { "-{cell}" } else { cell }
  })
}

expect decimal_cells(-2, 3, 4) == ["-0.6666", "-0.6667"] and decimal_cells(1, 16, 5) == ["0.06250"]

fn ward_without_banks(edit rng: random.Rng) -> Ward {
  var ward = Ward {}
  for name in ["G", "GG", "H'"][..1 + rng.below(3)] { ward.add_electrode(name, edit rng) }
  for _ in 0..rng.below(3) {
    labels = ward.add_contact_line("faulty", edit rng)
    for edit disc in ward.discs {
      if labels.has(disc.label) { disc.is_faulty = true }
    }
  }

  for name in ["Some", "Tip2", "Rest"][..rng.below(4)] {
    labels = ward.add_contact_line("group {name}", edit rng)
    ward.groups.push(Team { name, labels })
  }

  ward.is_contact_first = rng.below(2) == 0
  if ward.is_contact_first {
    ward.text += "polarity contact-minus-average\n"
  } else if rng.below(2) == 0 {
    ward.text += "polarity average-minus-contact\n"
  }

  ward
}

fn plain_ward(seed: u64) -> Ward {
  var rng = random.new(seed), ward = ward_without_banks(edit rng)

  // Small wards mostly fit in order by chance, so those get a second draw.
  ward.banks = random_banks(ward.pins(), edit rng)
  if ward.starts_in_order() is not none { ward.banks = random_banks(ward.pins(), edit rng) }
  for bank in ward.banks { ward.text += "bank {bank.name} sockets={bank.sockets}\n" }
  ward
}

// Some adjacent sockets of a bank that's being made up.
type Piece = free(Int) | fixed(Cord) | aux(Text) | dead(Int)

// As with a plain ward, one that fits in order gets a second draw.
fn reserved_ward(seed: u64) -> Ward {
  var rng = random.new(seed)
  bare = ward_without_banks(edit rng)
  ward = with_reserved_banks(bare, edit rng)
  if ward.starts_in_order() is none { ward } else { with_reserved_banks(bare, edit rng) }
}

// The free stretches are cut as tightly as a plain ward's banks, and the rest goes between them.
fn with_reserved_banks(take ward: Ward, edit rng: random.Rng) -> Ward {
  var pieces = List<Piece>(), loose = List<Int>(), lines = List<Text>()
  for cable in ward.cables {
    if rng.below(if cable.is_plugged { 4 } else { 2 }) == 0 {
      pieces.push(:fixed(cable))
    } else if cable.is_plugged {
      loose.push(cable.pins)
    }
  }

  for size in random_bank_sizes(loose, edit rng) { pieces.push(:free(size)) }
  for name in ["ECG", "G01", "dead"][..rng.below(4)] { pieces.push(:aux(name)) }
  for _ in 0..rng.below(3) { pieces.push(:dead(1 + rng.below(3))) }
  rng.shuffle(edit pieces)
  for index, piece in pieces {
    if index == 0 or rng.below(4) == 0 or (piece is :free(_) and pieces[index - 1] is :free(_)) {
      ward.banks.push(Rack { name: "B{ward.banks.size}", sockets: 0 })
    }

    lines.append(ward.add_piece(piece, edit rng))
  }

  for bank in ward.banks { ward.text += "bank {bank.name} sockets={bank.sockets}\n" }
  rng.shuffle(edit lines)
  for line in lines { ward.text += "{line}\n" }
  ward
}

// Adds sockets to the end of the last bank, and returns the lines that say what they're for.
fn Ward.add_piece(edit self, piece: Piece, edit rng: random.Rng) -> List<Text> {
  channel = @sockets().size + 1
  edit bank = @banks[@banks.size - 1]
  socket = bank.sockets + 1
  var lines = List<Text>()
  match piece {
    :free(size) => bank.sockets += size
    :aux(name) => {
      bank.sockets += 1
      @auxes[channel] = name
      lines.push("aux {name} bank={bank.name} socket={socket}")
    }
    :dead(size) => {
      bank.sockets += size
      for at in 0..size { _ = @dead.add(channel + at) }
      lines.push("dead {bank.name} {span(socket, bank.sockets)} {socket + rng.below(size)}")
    }
    :fixed(cable) => {
      bank.sockets += cable.pins
      @fixed[cable.name] = channel
      lines.push("plug {cable.name} bank={bank.name} socket={socket}")
      if not cable.is_plugged {
        @text = @text.replace("unplugged {cable.name}\n", "")
        lines.push("unplugged {cable.name}")
      }

      for at in 0..cable.pins {
        if rng.below(5) > 0 { continue }
        _ = @dead.add(channel + at)
        lines.push("dead {bank.name} {socket + at}")
        for edit disc in @discs {
          if disc.is_plugged and disc.cable == cable.name and disc.pin == at + 1 {
            disc.is_faulty = true
          }
        }
      }
    }
  }

  lines
}

fn random_banks(cables: [Int], edit rng: random.Rng) -> List<Rack> {
  sizes = random_bank_sizes(cables, edit rng)
  List.filled_by(sizes.size, index => Rack { name: "B{index}", sockets: sizes[index] })
}

// Most of these are cut to fit some way of dealing out the cables, whatever their listed
// order. Some then have a socket moved, after which there may be no fit.
fn random_bank_sizes(cables: [Int], edit rng: random.Rng) -> List<Int> {
  style = rng.below(6)
  if style == 0 { return List.filled_by(10, _ => 11 + rng.below(9)) }
  var banks = List.filled(2 + rng.below(3), 0)
  for pins in cables { banks[rng.below(banks.size)] += pins }
  if style == 1 { banks[rng.below(banks.size)] += 1 }
  if style == 2 {
    banks[rng.below(banks.size)] -= 1
    banks[rng.below(banks.size)] += rng.below(2)
  }

  banks.retain(sockets => sockets > 0)
  if banks.is_empty() { [1] } else { banks }
}

fn count_up(count: Int, is_backward: Bool) -> List<Int> {
  List.filled_by(count, at => if is_backward { count - at } else { at + 1 })
}

// Adds a random strip or grid, whose contacts it numbers by walking over them.
fn Ward.add_electrode(edit self, name: Str, edit rng: random.Rng) {
  is_strip = rng.below(3) == 0
  rows = if is_strip { 1 } else { 1 + rng.below(4) }
  columns = 1 + rng.below(if is_strip { 12 } else { 4 })
  side = if rng.below(2) == 0 { "left" } else { "right" }
  end = if rng.below(2) == 0 { "top" } else { "bottom" }
  along = if is_strip or rng.below(2) == 0 { "rows" } else { "columns" }
  snake = if rng.below(2) == 0 { "yes" } else { "no" }
  omits_default = rng.below(2) == 0
  if is_strip {
    @text += "strip {name} contacts={columns}"
    if side == "right" or not omits_default { @text += " first={side}" }
  } else {
    @text += "grid {name} rows={rows} columns={columns} first={end}-{side} along={along}"
    if snake == "yes" or not omits_default { @text += " snake={snake}" }
  }

  down = count_up(rows, end == "bottom")
  across = count_up(columns, side == "right")
  var steps = if along == "rows" { copy across } else { copy down }
  var discs = List<Disc>()
  for line in if along == "rows" { down } else { across } {
    for step in steps {
      (row, column) = if along == "rows" { (line, step) } else { (step, line) }
      number = discs.size + 1
      discs.push(Disc { label: "{name}{number}", electrode: name, number, row, column })
    }

    if snake == "yes" { steps.reverse() }
  }

  @add_cables(name, edit discs, edit rng)
  for edit disc in discs {
    disc.is_faulty = rng.below(8) == 0
    if disc.is_faulty { @text += "faulty {disc.label}\n" }
  }

  @electrodes.push(name)
  @discs.append(discs)
}

// Ends an electrode's line with one size of cable, a list of sizes or none, and unplugs some.
fn Ward.add_cables(edit self, electrode: Str, edit discs: List<Disc>, edit rng: random.Rng) {
  style = rng.below(6)
  (is_default, is_list) = (style == 0, style >= 3)
  var sizes: List<Int> = [if is_default { discs.size } else { 1 + rng.below(6) }]
  while sizes.sum() < discs.size {
    sizes.push(if is_list { 1 + rng.below(6) } else { sizes[0] })
  }

  written = if is_list { sizes.map(size => "{size}").join(",") } else { "{sizes[0]}" }
  @text += if is_default { "\n" } else { " cables={written}\n" }

  var done = 0
  for index, pins in sizes {
    name = "{electrode}/{index + 1}"
    is_plugged = rng.below(6) > 0
    if not is_plugged { @text += "unplugged {name}\n" }
    last = min(done + pins, discs.size)
    @cables.push(Cord { name, electrode, pins, first: done + 1, last, is_plugged })
    for pin in 1..=last - done {
      edit disc = discs[done]
      disc.cable = name
      disc.pin = pin
      disc.is_plugged = is_plugged
      done += 1
    }
  }
}

// Adds a line of single contacts, ranges and whole electrodes, which may overlap. Returns the
// labels that it names.
fn Ward.add_contact_line(edit self, start: Str, edit rng: random.Rng) -> List<Text> {
  var line = "{start}", labels = List<Text>()
  for _ in 0..1 + rng.below(if start == "faulty" { 2 } else { 6 }) {
    electrode = @electrodes[rng.below(@electrodes.size)]
    count = @discs.count(disc => disc.electrode == electrode)
    low = 1 + rng.below(count)
    high = low + rng.below(count - low + 1)
    (word, first, last) = match rng.below(8) {
      0 => ("{electrode}", 1, count)
      1..=3 => ("{electrode}{low}..{high}", low, high)
      else => ("{electrode}{low}", low, low)
    }

    line += " {word}"
    for number in first..=last { labels.push("{electrode}{number}") }
  }

  @text += "{line}\n"
  labels
}

pub fn Ward.common_team(self) -> Team {
  Team { name: "all", labels: @discs.map(disc => copy disc.label) }
}

pub fn Ward.electrode_teams(self) -> List<Team> {
  @electrodes.map(name => Team {
    name,
    labels: @discs.filter(disc => disc.electrode == name).map(disc => copy disc.label),
  })
}

pub fn Ward.working(self, team: Team) -> List<Disc> {
  @discs.filter(disc => disc.works() and team.labels.has(disc.label))
}

// Every two contacts that are side by side, the one with the lower number first.
pub fn Ward.touching(self) -> List<(Disc, Disc)> {
  var pairs = List<(Disc, Disc)>()
  for index, a in @discs {
    for b in @discs[index + 1..] {
      if a.electrode == b.electrode and (a.row - b.row).abs() + (a.column - b.column).abs() == 1 {
        pairs.push((a, b))
      }
    }
  }

  pairs
}

pub fn Ward.plugged(self) -> List<Cord> { @cables.filter(cable => cable.is_plugged) }

// The plugged cables that have no plug line.
pub fn Ward.loose(self) -> List<Cord> { @plugged().filter(cable => not @fixed.has(cable.name)) }

fn Ward.pins(self) -> List<Int> { @loose().map(cable => cable.pins) }

// The channel of each loose cable's pin 1, if each can take the lowest channels where it fits.
fn Ward.starts_in_order(self) -> List<Int>? {
  var seats = @sockets(), starts = List<Int>()
  for cable in @loose() {
    start = (try seats.first_where(seat => has_room(seats, seat.channel, cable))).channel
    @insert(edit seats, start, cable)
    starts.push(start)
  }

  starts
}

fn has_room(seats: [Seat], start: Int, cable: Cord) -> Bool {
  wanted = seats[start - 1..].first_items(cable.pins)
  wanted.count(seat => seat.bank == wanted[0].bank and seat.is_free() and seat.cable is none)
    == cable.pins
}

fn Ward.insert(self, edit seats: List<Seat>, start: Int, cable: Cord) {
  for pin in 1..=cable.pins {
    edit seat = seats[start + pin - 2]
    seat.cable = cable
    seat.pin = pin
    seat.disc = @discs.first_where(disc => disc.cable == cable.name and disc.pin == pin)
  }
}

// Follows every amount of room that the free stretches could have left after each cable.
pub fn Ward.can_fit(self) -> Bool {
  if @starts_in_order() is not none { return true }
  stretches = @sockets()
    .chunks_by(seat => (copy seat.bank, seat.is_free()))
    .map(run => run.count(seat => seat.is_free()))
  var rooms = Set.of([stretches.filter(size => size > 0)])
  for pins in @pins() {
    var next = Set<List<Int>>()
    for room in rooms {
      for bank in 0..room.size {
        var left = copy room
        left[bank] -= pins
        if left[bank] >= 0 { _ = next.add(left.sorted()) }
      }
    }

    rooms = next
  }

  not rooms.is_empty()
}

// Numbers as they're printed, such as 5 or 5..8.
pub fn span(first: Int, last: Int) -> Text {
  if first == last { "{first}" } else { "{first}..{last}" }
}

pub fn Cord.contacts(self) -> Text { "{@electrode}{span(@first, @last)}" }

// One socket, and what's in it. `pin` is 0 if it's empty, and `owner` is the fixed cable that
// covers it, whether or not that's plugged in.
pub data Seat {
  channel: Int,
  bank: Text,
  socket: Int,
  owner: Text?,
  aux: Text?,
  is_dead: Bool,
  cable: Cord? = none,
  pin: Int = 0,
  disc: Disc? = none,
}

fn Seat.is_free(self) -> Bool { @owner is none and @aux is none and not @is_dead }

pub type Sight = pin | aux | dead | held | empty

// What a user should be shown in the socket.
pub fn Seat.sight(self) -> Sight {
  if @cable is not none { return :pin }
  if @aux is not none { return :aux }
  if @is_dead { :dead } else if @owner is not none { :held } else { :empty }
}

// Every socket, before any cable is plugged in.
fn Ward.sockets(self) -> List<Seat> {
  var seats = List<Seat>()
  for bank in @banks {
    for socket in 1..=bank.sockets {
      channel = seats.size + 1
      owner = @cables.first_where(
        cable => @fixed.get(cable.name) is some(start) and start <= channel < start + cable.pins
      )
      seats.push(Seat {
        channel,
        bank: bank.name,
        socket,
        owner: owner?.name,
        aux: @auxes.get(channel),
        is_dead: @dead.has(channel),
      })
    }
  }

  seats
}

// Every socket, given the channel of each loose cable's pin 1. Unless the cables fit in order, any
// choice will do that fills each free stretch from its start, in listed order.
pub fn Ward.seats(self, starts: [Int]) -> List<Seat> {
  if @starts_in_order() is some(in_order) { expect starts == in_order }
  var seats = @sockets()
  for index, cable in @loose() {
    start = starts[index]
    expect has_room(seats, start, cable)
    if seats[start - 1].socket > 1 {
      expect not seats[start - 2].is_free() or seats[start - 2].cable is not none
    }

    @insert(edit seats, start, cable)
  }

  for cable in @plugged() {
    if @fixed.get(cable.name) is some(start) { @insert(edit seats, start, cable) }
  }

  seats
}

test "the random descriptions often need their cables rearranged, and sometimes can't fit" {
  is_plain = each(true, false)
  wards = List.filled_by(200, seed => if is_plain {
    plain_ward(u64(seed))
  } else {
    reserved_ward(u64(seed))
  })

  expect wards.count(ward => ward.starts_in_order() is not none) > 50
  expect wards.count(ward => ward.starts_in_order() is none and ward.can_fit()) > 40
  expect wards.count(ward => not ward.can_fit()) > 10
}

test "the random descriptions have dead sockets with a contact, with a spare pin, held and bare" {
  dead = List
    .filled_by(200, seed => reserved_ward(u64(seed)))
    .filter_map(ward => ward.seats(try ward.starts_in_order()))
    .flat_map(seats => seats.filter(seat => seat.is_dead))
  expect dead.count(seat => seat.disc is not none) > 5
  expect dead.count(seat => seat.cable is not none and seat.disc is none) > 5
  expect dead.count(seat => seat.cable is none and seat.owner is not none) > 5
  expect dead.count(seat => seat.owner is none) > 5
}
