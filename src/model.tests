// Random descriptions, each with what it should mean. This is a plain model of SPEC.md and
// NOTES.md, so it shares no code with the program.
import random

// All that the model knows about a contact.
pub data Disc {
  label: Text,
  electrode: Text,
  number: Int,
  row: Int,
  column: Int,
  cable: Text = "",
  pin: Int = 0,
  is_plugged: Bool = true,
  is_faulty: Bool = false,
}

// Contacts that are averaged together, by their labels.
pub data Team { name: Text, labels: List<Text> }

// A description, and the equipment that it should mean.
pub data Ward {
  text: Text = "",
  electrodes: List<Text> = [],
  discs: List<Disc> = [],
  groups: List<Team> = [],
  is_contact_first: Bool = false,
}

pub fn Disc.works(self) -> Bool { @is_plugged and not @is_faulty }

pub fn random_ward(seed: u64) -> Ward {
  var rng = random.new(seed), ward = Ward {}
  for name in ["G", "GG", "H'"][..1 + rng.below(3)] { ward.add_electrode(name, edit rng) }
  for _ in 0..rng.below(3) {
    labels = ward.add_contact_line("faulty", edit rng)
    for edit disc in ward.discs {
      if labels.has(disc.label) { disc.is_faulty = true }
    }
  }

  for name in ["Some", "Tip2", "Rest"][..rng.below(4)] {
    labels = ward.add_contact_line("group {name}", edit rng)
    ward.groups.push(Team { name, labels })
  }

  ward.is_contact_first = rng.below(2) == 0
  if ward.is_contact_first {
    ward.text += "polarity contact-minus-average\n"
  } else if rng.below(2) == 0 {
    ward.text += "polarity average-minus-contact\n"
  }

  // No cable has over 16 pins, and there are at most 63 in all, so these banks have room to spare.
  for bank in 0..10 { ward.text += "bank B{bank} sockets={16 + rng.below(4)}\n" }
  ward
}

fn count_up(count: Int, is_backward: Bool) -> List<Int> {
  List.filled_by(count, at => if is_backward { count - at } else { at + 1 })
}

// Adds a random strip or grid, whose contacts it numbers by walking over them.
fn Ward.add_electrode(edit self, name: Str, edit rng: random.Rng) {
  is_strip = rng.below(3) == 0
  rows = if is_strip { 1 } else { 1 + rng.below(4) }
  columns = 1 + rng.below(if is_strip { 12 } else { 4 })
  side = if rng.below(2) == 0 { "left" } else { "right" }
  end = if rng.below(2) == 0 { "top" } else { "bottom" }
  along = if is_strip or rng.below(2) == 0 { "rows" } else { "columns" }
  snake = if rng.below(2) == 0 { "yes" } else { "no" }
  omits_default = rng.below(2) == 0
  if is_strip {
    @text += "strip {name} contacts={columns}"
    if side == "right" or not omits_default { @text += " first={side}" }
  } else {
    @text += "grid {name} rows={rows} columns={columns} first={end}-{side} along={along}"
    if snake == "yes" or not omits_default { @text += " snake={snake}" }
  }

  down = count_up(rows, end == "bottom")
  across = count_up(columns, side == "right")
  var steps = if along == "rows" { copy across } else { copy down }
  var discs = List<Disc>()
  for line in if along == "rows" { down } else { across } {
    for step in steps {
      (row, column) = if along == "rows" { (line, step) } else { (step, line) }
      number = discs.size + 1
      discs.push(Disc { label: "{name}{number}", electrode: name, number, row, column })
    }

    if snake == "yes" { steps.reverse() }
  }

  @add_cables(name, edit discs, edit rng)
  for edit disc in discs {
    disc.is_faulty = rng.below(8) == 0
    if disc.is_faulty { @text += "faulty {disc.label}\n" }
  }

  @electrodes.push(name)
  @discs.append(discs)
}

// Ends an electrode's line with one size of cable, a list of sizes or none, and unplugs some.
fn Ward.add_cables(edit self, electrode: Str, edit discs: List<Disc>, edit rng: random.Rng) {
  style = rng.below(6)
  (is_default, is_list) = (style == 0, style >= 3)
  var sizes: List<Int> = [if is_default { discs.size } else { 1 + rng.below(6) }]
  while sizes.sum() < discs.size {
    sizes.push(if is_list { 1 + rng.below(6) } else { sizes[0] })
  }

  written = if is_list { sizes.map(size => "{size}").join(",") } else { "{sizes[0]}" }
  @text += if is_default { "\n" } else { " cables={written}\n" }

  var done = 0
  for index, pins in sizes {
    name = "{electrode}/{index + 1}"
    is_plugged = rng.below(6) > 0
    if not is_plugged { @text += "unplugged {name}\n" }
    for pin in 1..=min(pins, discs.size - done) {
      edit disc = discs[done]
      disc.cable = name
      disc.pin = pin
      disc.is_plugged = is_plugged
      done += 1
    }
  }
}

// Adds a line of single contacts, ranges and whole electrodes, which may overlap. Returns the
// labels that it names.
fn Ward.add_contact_line(edit self, start: Str, edit rng: random.Rng) -> List<Text> {
  var line = "{start}", labels = List<Text>()
  for _ in 0..1 + rng.below(if start == "faulty" { 2 } else { 6 }) {
    electrode = @electrodes[rng.below(@electrodes.size)]
    count = @discs.count(disc => disc.electrode == electrode)
    low = 1 + rng.below(count)
    high = low + rng.below(count - low + 1)
    (word, first, last) = match rng.below(8) {
      0 => ("{electrode}", 1, count)
      1..=3 => ("{electrode}{low}..{high}", low, high)
      else => ("{electrode}{low}", low, low)
    }

    line += " {word}"
    for number in first..=last { labels.push("{electrode}{number}") }
  }

  @text += "{line}\n"
  labels
}

pub fn Ward.common_team(self) -> Team {
  Team { name: "all", labels: @discs.map(disc => copy disc.label) }
}

pub fn Ward.electrode_teams(self) -> List<Team> {
  @electrodes.map(name => Team {
    name,
    labels: @discs.filter(disc => disc.electrode == name).map(disc => copy disc.label),
  })
}

pub fn Ward.working(self, team: Team) -> List<Disc> {
  @discs.filter(disc => disc.works() and team.labels.has(disc.label))
}

// Every two contacts that are side by side, the one with the lower number first.
pub fn Ward.touching(self) -> List<(Disc, Disc)> {
  var pairs = List<(Disc, Disc)>()
  for index, a in @discs {
    for b in @discs[index + 1..] {
      if a.electrode == b.electrode and (a.row - b.row).abs() + (a.column - b.column).abs() == 1 {
        pairs.push((a, b))
      }
    }
  }

  pairs
}
