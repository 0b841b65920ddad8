// Reads the text in which staff describe their equipment. README.md gives the format. This module
// says what each kind of line adds. `syntax` reads the words, and `names` and `clashes` judge
// whether a name or a socket is already taken.
import ./clashes
import ./decimals { Places }
import ./equipment {
  Bank, CableSizes, Electrode, Equipment, Group, Kind, Polarity, Socket, Span, Stretch,
}
import ./layout { Axis, Corner, Count, Layout }
import ./names
import ./syntax { Settings, either, problem, read_count, read_range }

// The most sockets in all the banks, and the most contacts on all the electrodes.
const max_total = 8192

// The first thing that's wrong with a description. It has no line if it concerns the whole text.
pub data Mistake { line: Int?, message: Text }

spec fn contacts_in(electrodes: [Electrode]) -> Int {
  electrodes.sum(electrode => electrode.layout.rows * electrode.layout.columns)
}

spec fn no_group_has_a_label(listed: Equipment) -> Bool {
  every group in listed.groups, electrode in listed.electrodes {
    not electrode.has_label(group.name)
  }
}

pub fn parse(text: Str) -> Equipment {
  // Nothing that's accepted is too large to work with.
  claim if succeeds { result.banks.sum(bank => bank.sockets) <= 8192 }
  claim if succeeds { contacts_in(result.electrodes) <= 8192 }

  claim if succeeds { equipment.are_apart(result.plugs, result.auxes) }
  claim if succeeds { no_group_has_a_label(result) }

  var listed = Equipment {}
  for index, line in syntax.with_plain_line_ends(text).lines() {
    words = syntax.words_of(line)
    if words.is_empty() { continue }
    add_statement(edit listed, words[0], words[1..]) catch e {
      fail Mistake { line: index + 1, message: e.message }
    }
  }

  if listed.banks.is_empty() { fail Mistake { line: none, message: "it lists no bank" } }
  if listed.electrodes.is_empty() {
    fail Mistake { line: none, message: "it lists no strip or grid" }
  }

  listed
}

fn add_statement(edit listed: Equipment, keyword: Str, words: [Str]) {
  claim if succeeds and (old listed).banks.sum(bank => bank.sockets) <= 8192 {
    listed.banks.sum(bank => bank.sockets) <= 8192
  }

  claim if succeeds and contacts_in((old listed).electrodes) <= 8192 {
    contacts_in(listed.electrodes) <= 8192
  }

  claim if succeeds and equipment.are_apart((old listed).plugs, (old listed).auxes) {
    equipment.are_apart(listed.plugs, listed.auxes)
  }

  claim if succeeds and no_group_has_a_label(old listed) { no_group_has_a_label(listed) }

  match keyword {
    "bank" => add_bank(edit listed, words)
    "strip" => add_strip(edit listed, words)
    "grid" => add_grid(edit listed, words)
    "faulty" => listed.faulty.append(read_spans(listed, words))
    "unplugged" => unplug(edit listed, words)
    "group" => add_group(edit listed, words)
    "polarity" => set_polarity(edit listed, words)
    "decimals" => set_decimals(edit listed, words)
    "plug" => add_plug(edit listed, words)
    "aux" => add_aux(edit listed, words)
    "dead" => add_dead(edit listed, words)
    else => fail problem(
      "a line starts with bank, strip, grid, faulty, unplugged, group, polarity, decimals, plug, aux or dead, not '{keyword}'"
    )
  }
}

fn add_bank(edit listed: Equipment, words: [Str]) {
  name = names.read_new(listed, :bank, words)
  settings = Settings.read(words[1..], ["sockets"])
  sockets = settings.count("sockets", max_total)
  check_total(name, "sockets", listed.banks.sum(bank => bank.sockets) + sockets)
  listed.banks.push(Bank { name, sockets })
}

fn check_total(name: Str, what: Str, total: Int) {
  if total <= max_total { return }
  limit = max_total.with_commas()
  fail problem("{name} brings the {what} to {total.with_commas()} in all, but the limit is {limit}")
}

fn add_strip(edit listed: Equipment, words: [Str]) {
  name = names.read_new(listed, :electrode, words)
  settings = Settings.read(words[1..], ["contacts", "first", "cables"])
  first: Corner = if settings.has("first") {
    settings.choice("first", [("left", Corner.top_left), ("right", Corner.top_right)])
  } else {
    :top_left
  }

  sheet = Layout { rows: 1, columns: settings.count("contacts", max_total), first }
  add_electrode(edit listed, name, :strip, sheet, settings)
}

// A grid's corner and direction have no defaults, since a wrong guess would pair the wrong
// contacts.
fn add_grid(edit listed: Equipment, words: [Str]) {
  name = names.read_new(listed, :electrode, words)
  settings = Settings.read(words[1..], ["rows", "columns", "first", "along", "snake", "cables"])
  sheet = Layout {
    rows: settings.count("rows", max_total),
    columns: settings.count("columns", max_total),
    first: settings.choice("first", Corner.all.map(corner => (corner.word, corner))),
    along: settings.choice("along", Axis.all.map(axis => (axis.name, axis))),
    snakes: settings.has("snake") and settings.choice("snake", [("yes", true), ("no", false)]),
  }

  add_electrode(edit listed, name, :grid, sheet, settings)
}

fn add_electrode(edit listed: Equipment, name: Str, kind: Kind, sheet: Layout, settings: Settings) {
  claim if succeeds { contacts_in(listed.electrodes) <= 8192 }

  contacts = sheet.contacts()
  others = listed.electrodes.sum(electrode => electrode.layout.contacts())
  check_total(name, "contacts", others + contacts)
  cable_sizes: CableSizes = if settings.has("cables") {
    read_cable_sizes(settings.text("cables"), contacts)
  } else {
    [contacts]
  }

  added = Electrode { name, kind, layout: sheet, cable_sizes }
  names.check_labels(listed, added)
  listed.electrodes.push(added)
}

fn read_cable_sizes(text: Str, contacts: Count) -> CableSizes {
  var sizes = List<Count>(), pins = 0
  for part in text.split(',') {
    size = read_count("a cable's size", part)
    if pins >= contacts {
      fail problem("the {contacts} contacts run out before cable {sizes.size + 1}")
    }

    sizes.push(size)
    pins += size
  }

  if sizes.size > 1 and pins < contacts {
    fail problem("the cables have {pins} pins, which is too few for {contacts} contacts")
  }

  sizes
}

fn add_group(edit listed: Equipment, words: [Str]) {
  name = names.read_new(listed, :group, words)
  spans = read_spans(listed, words[1..])
  listed.groups.push(Group { name, spans })
}

fn set_polarity(edit listed: Equipment, words: [Str]) {
  if listed.polarity is not none { fail problem("the polarity is given twice") }
  listed.polarity = Polarity.all.first_where(polarity => words == [polarity.word])
    else fail problem("the polarity must be {either(Polarity.all.map(polarity => polarity.word))}")
}

fn set_decimals(edit listed: Equipment, words: [Str]) {
  if listed.decimal_places is not none { fail problem("there's already a decimals line") }
  if words is [word]
      and word.parse_digits(10) is some(number)
      and Places.of(number) is some(places) {
    listed.decimal_places = places
  } else {
    fail problem("decimals takes one whole number, from 4 to 9")
  }
}

fn unplug(edit listed: Equipment, words: [Str]) {
  claim contacts_in(listed.electrodes) == contacts_in((old listed).electrodes)

  if words.is_empty() { fail problem("expected cables, such as G/2") }
  for word in words {
    (electrode, number) = read_cable(listed, word)
    _ = listed.electrodes[electrode].unplugged.add(number)
  }
}

// Reads G/2, and returns the index of G and the number 2.
fn read_cable(listed: Equipment, word: Str) -> (Size, Count) {
  (name, some(digits)) =
    word.cut('/') else fail problem("expected a cable such as G/2, not '{word}'")
  index = find_electrode(listed, name)
  number = read_count("a cable's number", digits)
  count = listed.electrodes[index].cable_count()
  if number > count {
    fail problem("there's no {word}, as {name} has {count.with_noun("cable", "cables")}")
  }

  (index, number)
}

fn add_plug(edit listed: Equipment, words: [Str]) {
  word = words.first() else fail problem("expected a cable, such as G/2")
  (electrode, number) = read_cable(listed, word)
  cable = listed.cables().first_where(each => each.electrode == electrode and each.number == number)
    else panic("an electrode has as many cables as it counts")
  label = listed.cable_label(cable)
  if listed.plugs.has(cable) { fail problem("{label} already has a plug line") }

  start = read_socket(listed, words[1..])
  wanted = cable.sockets_from(start)
  bank = listed.banks[start.bank]
  if wanted.last() > bank.sockets {
    fail problem(
      "{label} needs sockets {start.number}..{wanted.last()}, but bank {bank.name} ends at {bank.sockets}"
    )
  }

  clashes.check_unshared(listed, label, wanted)
  listed.plugs[cable] = start
}

fn add_aux(edit listed: Equipment, words: [Str]) {
  name = names.read_new(listed, :aux, words)
  socket = read_socket(listed, words[1..])
  clashes.check_unshared(listed, name, Stretch { start: socket, size: 1 })
  clashes.check_not_dead(listed, name, socket)
  listed.auxes[socket] = name
}

fn add_dead(edit listed: Equipment, words: [Str]) {
  if words.size < 2 {
    fail problem("expected a bank and its sockets, such as A 5 9..10")
  }

  bank = find_bank(listed, words[0])
  what = a_socket_of(listed.banks[bank])
  for word in words[1..] {
    (first, last) = read_range(word, word, (what, what), listed.banks[bank].sockets)
    for number in first..=last {
      socket = Socket { bank, number }
      clashes.check_no_aux(listed, socket)
      _ = listed.dead.add(socket)
    }
  }
}

// Reads bank=B socket=17.
fn read_socket(listed: Equipment, words: [Str]) -> Socket {
  settings = Settings.read(words, ["bank", "socket"])
  bank = find_bank(listed, settings.text("bank"))
  what = a_socket_of(listed.banks[bank])
  Socket { bank, number: read_count(what, settings.text("socket"), listed.banks[bank].sockets) }
}

fn a_socket_of(bank: Bank) -> Text { "a socket of bank {bank.name}" }

fn find_bank(listed: Equipment, name: Str) -> Size {
  listed.banks.find_where(bank => bank.name == name)
    else fail problem("no bank called '{name}' is listed above")
}

fn read_spans(listed: Equipment, words: [Str]) -> List<Span> {
  if words.is_empty() { fail problem("expected contacts, such as G5 or G5..8") }
  var spans = List<Span>()
  for word in words { spans.push(read_span(listed, word)) }
  spans
}

// Reads G5, G5..8, or G for all of an electrode's contacts.
fn read_span(listed: Equipment, word: Str) -> Span {
  name = without_final_digits(word.cut_text("..").0)
  numbers = word.trim_prefix(name)
  if not names.is_name(name) or numbers.starts_with("..") {
    fail problem("expected contacts, such as G5 or G5..8, not '{word}'")
  }

  electrode = find_electrode(listed, name)
  if numbers.is_empty() { return listed.whole_electrode(electrode) }
  (first, last) = read_range(word, numbers, ("a contact's number", "the end of a range"))
  contacts = listed.electrodes[electrode].layout.contacts()
  if last > contacts {
    fail problem(
      "there's no {name}{last}, as {name} has {contacts.with_noun("contact", "contacts")}"
    )
  }

  Span { electrode, first, last }
}

fn without_final_digits(text: Str) -> Str {
  last = text.bytes.find_last_where(byte => not byte.is_digit()) else return ""
  text.first_bytes(last + 1)
}

fn find_electrode(listed: Equipment, name: Str) -> Size {
  listed.electrodes.find_where(electrode => electrode.name == name)
    else fail problem("no electrode called '{name}' is listed above")
}
