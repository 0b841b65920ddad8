// Reads the text in which staff describe their equipment. README.md gives the format.
import ./equipment { Bank, CableSizes, Electrode, Equipment, Kind }
import ./layout { Axis, Corner, Count, Layout, max_count }

// The first thing that's wrong with a description. It has no line if it concerns the whole text.
pub data Mistake { line: Int?, message: Text }

// What's wrong with the line that's being read.
data Problem { message: Text }

fn problem(take message: Text) -> Problem { Problem { message } }

pub fn parse(text: Str) -> Equipment {
  var listed = Equipment {}
  for index, line in text.trim_prefix("\u{feff}").lines() {
    (statement, _) = line.cut('#')
    words = statement.words().list()
    if words.is_empty() { continue }
    add_statement(edit listed, words[0], words[1..]) catch e {
      fail Mistake { line: index + 1, message: e.message }
    }
  }

  if listed.banks.is_empty() { fail Mistake { line: none, message: "it lists no bank" } }
  if listed.electrodes.is_empty() {
    fail Mistake { line: none, message: "it lists no strip or grid" }
  }

  listed
}

fn add_statement(edit listed: Equipment, keyword: Str, words: [Str]) {
  match keyword {
    "bank" => add_bank(edit listed, words)
    "strip" => add_strip(edit listed, words)
    "grid" => add_grid(edit listed, words)
    else => fail problem("a line starts with bank, strip or grid, not '{keyword}'")
  }
}

fn add_bank(edit listed: Equipment, words: [Str]) {
  name = read_name(words)
  if listed.banks.any(bank => bank.name.equals_no_case_ascii(name)) {
    fail problem("there's already a bank called {name}")
  }

  settings = Settings.read(words[1..], ["sockets"])
  listed.banks.push(Bank { name, sockets: settings.count("sockets") })
}

fn add_strip(edit listed: Equipment, words: [Str]) {
  name = read_electrode_name(listed, words)
  settings = Settings.read(words[1..], ["contacts", "first", "cables"])
  is_reversed = settings.has("first") and settings.choice("first", ["left", "right"]) == 1
  sheet = Layout {
    rows: 1,
    columns: settings.count("contacts"),
    first: if is_reversed { :top_right } else { :top_left },
  }

  listed.electrodes.push(new_electrode(name, :strip, sheet, settings))
}

// A grid's corner and direction have no defaults, since a wrong guess would pair the wrong
// contacts.
fn add_grid(edit listed: Equipment, words: [Str]) {
  name = read_electrode_name(listed, words)
  settings = Settings.read(words[1..], ["rows", "columns", "first", "along", "snake", "cables"])
  sheet = Layout {
    rows: settings.count("rows"),
    columns: settings.count("columns"),
    first: Corner.all[settings.choice("first", Corner.all.map(corner => corner.word))],
    along: Axis.all[settings.choice("along", Axis.all.map(axis => axis.name))],
    snakes: settings.has("snake") and settings.choice("snake", ["yes", "no"]) == 0,
  }

  listed.electrodes.push(new_electrode(name, :grid, sheet, settings))
}

fn new_electrode(name: Str, kind: Kind, sheet: Layout, settings: Settings) -> Electrode {
  contacts = Count.of(sheet.contacts()) else fail problem("{name} has too many contacts to count")
  cable_sizes: CableSizes = if settings.has("cables") {
    read_cable_sizes(settings.text("cables"), contacts)
  } else {
    [contacts]
  }

  Electrode { name, kind, layout: sheet, cable_sizes }
}

fn read_cable_sizes(text: Str, contacts: Count) -> CableSizes {
  var sizes = List<Count>(), pins = 0
  for part in text.split(',') {
    size = read_count("a cable's size", part)
    if pins >= contacts {
      fail problem("the {contacts} contacts run out before cable {sizes.size + 1}")
    }

    sizes.push(size)
    pins += size
  }

  if sizes.size > 1 and pins < contacts {
    fail problem("the cables have {pins} pins, which is too few for {contacts} contacts")
  }

  sizes
}

fn read_count(what: Str, text: Str) -> Count {
  if text.parse_digits(10) is some(number) and Count.of(number) is some(count) { return count }
  fail problem("{what} must be a whole number from 1 to {max_count.with_commas()}, not '{text}'")
}

// Names are kept this plain so that labels are safe in any table or analysis program.
fn read_name(words: [Str]) -> Text {
  name = words.first() else fail problem("a name is missing")
  if name.contains("=") { fail problem("a name is missing before '{name}'") }
  is_plain = name.bytes.all(byte => byte.is_letter() or byte.is_digit() or byte is '_' | '\'')
  if not is_plain or not name.bytes[0].is_letter() {
    fail problem("'{name}' must start with a letter, and have only A to Z, digits, _ and '")
  }

  name
}

fn read_electrode_name(listed: Equipment, words: [Str]) -> Text {
  name = read_name(words)
  if name.bytes[name.size - 1].is_digit() {
    fail problem("{name} can't end in a digit, which would run into its contacts' numbers")
  }

  if listed.electrodes.any(electrode => electrode.name.equals_no_case_ascii(name)) {
    fail problem("there's already an electrode called {name}")
  }

  name
}

// The words of the form key=value on one line.
type Settings { values: Map<Text, Text> }

fn Settings.read(words: [Str], keys: [Str]) -> Settings {
  var values = Map<Text, Text>()
  for word in words {
    (key, some(value)) =
      word.cut('=') else fail problem("expected key=value, with no spaces, but found '{word}'")
    if not keys.has(key) {
      fail problem("expected {either(keys)} before =, not '{key}'")
    }

    if values.has(key) { fail problem("{key}= is given twice") }
    values[key] = value
  }

  Settings { values }
}

fn Settings.has(self, key: Str) -> Bool { @values.has(key) }

fn Settings.text(self, key: Str) -> Text { @values.get(key) else fail problem("{key}= is missing") }

fn Settings.count(self, key: Str) -> Count { read_count(key, @text(key)) }

// Returns the position of the key's value among the choices.
fn Settings.choice(self, key: Str, choices: [Str]) -> Size {
  value = @values.get(key) else fail problem("{key}= is missing, and must be {either(choices)}")
  choices.find(value) else fail problem("{key} must be {either(choices)}, not '{value}'")
}

// Lists words as "a, b or c".
fn either(words: [Str]) -> Text {
  last = words.size - 1
  if last == 0 { "{words[0]}" } else { "{words[..last].join(", ")} or {words[last]}" }
}
