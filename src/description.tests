import random
import ./model

// The message for a mistake in the lines that follow a valid bank and strip. Returns none if
// they're accepted.
fn complaint(lines: Str) -> Text? {
  _ = parse("bank A sockets=8\nstrip S contacts=6\n{lines}") catch e { return e.message }
  none
}

// The same, for lines that have to be refused, where a test looks at only part of the message.
fn refusal(lines: Str) -> Text { complaint(lines) else panic("the lines were accepted") }

test "reads banks, strips and grids" {
  listed = parse("""
    # A comment
    bank A1 sockets=32

    strip S' contacts=6 first=right  # Another
    grid G columns=8 rows=4 first=bottom-left along=columns snake=yes cables=20,12
    """)

  expect listed.banks == [Bank { name: "A1", sockets: 32 }]
  expect listed.electrodes == [
    Electrode {
      name: "S'",
      kind: :strip,
      layout: Layout { rows: 1, columns: 6, first: :top_right },
      cable_sizes: [6],
    },
    Electrode {
      name: "G",
      kind: :grid,
      layout: Layout { rows: 4, columns: 8, first: :bottom_left, along: :columns, snakes: true },
      cable_sizes: [20, 12],
    },
  ]
}

test "reads a file from Windows, with tabs" {
  expect parse("\u{feff}bank\tA sockets=8\r\nstrip S contacts=6\r\n")
    == parse("bank A sockets=8\nstrip S contacts=6")
}

test "a mistake has its line number" {
  expect parse("# Ward 3\n\nbank A\n") fails Mistake {
    line: some(3),
    message: "sockets= is missing",
  }
}

test "a description needs a bank and an electrode" {
  expect parse("") fails Mistake { line: none, message: "it lists no bank" }
  expect parse("bank A sockets=8") fails Mistake {
    line: none,
    message: "it lists no strip or grid",
  }
}

test "refuses names that could be confused" {
  expect complaint("bank a sockets=8") == "there's already a bank called a"
  expect complaint("strip s contacts=4") == "there's already an electrode called s"
  expect complaint("strip S1 contacts=4")
    == "S1 can't end in a digit, which would run into its contacts' numbers"
  expect complaint("strip A-B contacts=4")
    == "'A-B' must start with a letter, and have only A to Z, digits, _ and '"
  expect refusal("strip {each("_A", "Aé", "1A")} contacts=4").contains("must start with a letter")
  expect complaint("strip contacts=4") == "a name is missing before 'contacts=4'"
  expect complaint("strip") == "a name is missing"
}

test "refuses settings that are unknown, repeated or missing" {
  expect refusal("depth D contacts=4").ends_with("not 'depth'")
  expect complaint("strip T contact=4")
    == "expected contacts, first or cables before =, not 'contact'"
  expect complaint("bank B size=4") == "expected sockets before =, not 'size'"
  expect complaint("strip T contacts 4")
    == "expected key=value, with no spaces, but found 'contacts'"
  expect complaint("strip T contacts=4 contacts=4") == "contacts= is given twice"
  expect complaint("strip T contacts=4 first=top") == "first must be left or right, not 'top'"
  expect complaint("grid G rows=2 columns=2 first=top-left")
    == "along= is missing, and must be rows or columns"
}

test "refuses numbers that are out of range" {
  text = each("0", "-1", "", "4.0", "2147483648", "99999999999999999999999")
  expect complaint("bank B sockets={text}")
    == "sockets must be a whole number from 1 to 8,192, not '{text}'"
  expect complaint("grid G rows=2147483647 columns=2147483647 first=top-left along=rows")
    == "rows must be a whole number from 1 to 8,192, not '2147483647'"
  expect complaint("strip T contacts=4 cables={text}")
    == "a cable's size must be a whole number from 1 to 2,147,483,647, not '{text}'"
}

test "listed cables have to match the contacts" {
  expect complaint("strip T contacts=9 cables=4,4")
    == "the cables have 8 pins, which is too few for 9 contacts"
  expect complaint("strip T contacts=8 cables=4,4,4") == "the 8 contacts run out before cable 3"
  expect refusal("strip T contacts=8 cables=4,4,").starts_with("a cable's size must be")
  expect complaint("strip T contacts=7 cables=4,4") is none
}

test "reads faulty contacts and unplugged cables" {
  listed = parse("""
    bank A sockets=8
    strip S contacts=12 cables=4
    strip T2b contacts=3
    faulty S10 S2..4
    faulty T2b T2b3
    unplugged S/3 S/1 S/3
    """)

  expect listed.faulty.map(span => (span.electrode, span.first, span.last))
    == [(0, 10, 10), (0, 2, 4), (1, 1, 3), (1, 3, 3)]
  expect listed.electrodes.map(electrode => electrode.unplugged.keys()) == [[3, 1], []]
}

test "refuses contacts that don't exist, so that a typing slip can't leave one in use" {
  expect complaint("faulty S7") == "there's no S7, as S has 6 contacts"
  expect complaint("faulty S5..7") == "there's no S7, as S has 6 contacts"
  expect refusal("faulty S0").starts_with("a contact's number must be")
  expect complaint("faulty S4..2") == "S4..2 runs backward"
  expect refusal("faulty {each("S4..", "S4..S5")}").starts_with("the end of a range must be")
  expect complaint("faulty s1") == "no electrode called 's' is listed above"
  expect complaint("faulty") == "expected contacts, such as G5 or G5..8"
  word = each("S1-3", "S1,S2", "3", "S..3", "..", "é1")
  expect complaint("faulty {word}") == "expected contacts, such as G5 or G5..8, not '{word}'"
}

test "an electrode isn't mistaken for one whose name starts the same way" {
  listed = parse("bank A sockets=8\nstrip SS contacts=2\nstrip S contacts=2\nfaulty S1 SS2")
  expect listed.faulty.map(span => (span.electrode, span.first)) == [(1, 1), (0, 2)]
}

test "refuses cables that don't exist" {
  expect complaint("unplugged S/2") == "there's no S/2, as S has 1 cable"
  expect refusal("unplugged S/0").starts_with("a cable's number must be")
  expect complaint("unplugged S1") == "expected a cable such as G/2, not 'S1'"
  expect complaint("unplugged T/1") == "no electrode called 'T' is listed above"
  expect complaint("unplugged") == "expected cables, such as G/2"
}

test "reads groups and the polarity" {
  listed = parse(
    "bank A sockets=8\nstrip S contacts=6\ngroup Tip1 S1..2 S4\npolarity contact-minus-average"
  )
  spans: List<Span> = [
    Span { electrode: 0, first: 1, last: 2 },
    Span { electrode: 0, first: 4, last: 4 },
  ]
  expect listed.groups == [Group { name: "Tip1", spans }]
  expect listed.polarity == :contact_minus_average
}

test "refuses a wrong group or polarity" {
  expect complaint("group S S1..2") == "there's already an electrode called S"
  expect complaint("group T S\n{each("group t S", "strip t contacts=1")}")
    == "there's already a group called t"
  expect complaint("group T") == "expected contacts, such as G5 or G5..8"
  expect complaint("polarity {each("", "up", "average-minus-contact too")}")
    == "the polarity must be average-minus-contact or contact-minus-average"
  expect complaint("polarity average-minus-contact\npolarity contact-minus-average")
    == "the polarity is given twice"
}

test "reads a decimals line, wherever it is" {
  var lines: List<Text> = ["bank A sockets=8", "strip decimals contacts=6"]
  expect parse(lines.join("\n")).decimal_places is none
  places = each(4..=9)
  lines.insert(each(0..=2), "decimals {places}")
  expect parse(lines.join("\n")).decimal_places == places
}

test "refuses a decimals line that isn't one whole number from 4 to 9, or isn't the first" {
  rest = each("", "0", "3", "10", "-6", "+6", "6.0", "six", "6 6", "=6", "18446744073709551622")
  expect complaint("decimals {rest}") == "decimals takes one whole number, from 4 to 9"
  expect complaint("decimals 6\ndecimals {each(6, 7)}") == "there's already a decimals line"
}

test "refuses the name that the common average has in recipes" {
  name = each("all", "All")
  expect complaint(each("group {name} S1..2", "strip {name} contacts=2"))
    == "{name} is taken, as avg(all) is the average of all the contacts"
}

test "a comment ends with its line, however the line ends" {
  start = "bank A sockets=8\nstrip S contacts=6\n"
  expect parse("{start}# checked{each("\r", "\u{2028}")}faulty S2\n") == parse("{start}faulty S2")
}

// Unicode's mandatory line breaks, any of which an editor may show as the end of a line.
const breaks: List<Text> = ["\n", "\r\n", "\r", "\u{b}", "\u{c}", "\u{85}", "\u{2028}", "\u{2029}"]

test "comments, blank lines and line ends don't change what a description means" (seed: u64) {
  plain = model.random_ward(seed).text
  remarks: List<Text> = ["", " ", " #", "\t#faulty G1", " # unplugged G/1 # née 2"]
  var rng = random.new(seed), dressed = ""
  for line in plain.lines() {
    dressed += line
    for _ in 0..=rng.below(2) {
      dressed += remarks[rng.below(remarks.size)] + breaks[rng.below(breaks.size)]
    }
  }

  expect parse(dressed) == parse(plain)
}

test "each kind of line end counts as one line" {
  end = each(breaks)
  expect parse("# Ward 3{end}{end}bank A{end}") fails Mistake {
    line: some(3),
    message: "sockets= is missing",
  }
}

test "a # inside a word doesn't start a comment" {
  expect complaint("faulty S#2 S4") == "expected contacts, such as G5 or G5..8, not 'S#2'"
}

// Each line here is valid, and no line may end in the word ?, so it's refused if it's all read.
test "a stray character in a word never hides the rest of its line" {
  line = each(
    "bank B sockets=8",
    "strip T contacts=4 cables=2,2",
    "grid G rows=2 columns=2 first=top-left along=rows",
    "faulty S1 S2..3",
    "unplugged S/1",
    "group Tip S1",
    "polarity contact-minus-average",
    "decimals 6",
    "plug S/1 bank=A socket=2",
    "aux ECG bank=A socket=8",
    "dead A 5 7..8",
  )

  expect complaint(line) is none
  for at in 1..=line.size {
    if line.bytes[at - 1] == ' ' { continue }
    for stray in u8('!')..=u8('~') {
      typed = "{line.first_bytes(at)}{Char(stray)}{line.last_bytes(line.size - at)} ?"
      expect complaint(typed) is not none
    }
  }
}

// Most sizes are a part of what's left, and the rest just reach the limit or just pass it.
fn random_size(used: Int, edit rng: random.Rng) -> Int {
  left = 8192 - used
  max(1, if rng.below(4) == 0 { left + rng.below(2) } else { rng.below(left + 1) })
}

test "the first line that takes a total past 8,192 is refused, and no other is" (seed: u64) {
  var rng = random.new(seed), sockets = 8, contacts = 6
  var text = "bank A sockets=8\nstrip S contacts=6\n"
  while sockets <= 8192 and contacts <= 8192 {
    expect parse(text).banks.sum(bank => bank.sockets) == sockets
    name = "N{text.lines().size}x"
    if rng.below(2) == 0 {
      size = random_size(sockets, edit rng)
      text += "bank {name} sockets={size}\n"
      sockets += size
      continue
    }

    rows = 1 + rng.below(3)
    columns = random_size(contacts, edit rng).ceil_div(rows)
    text += if rows == 1 {
      "strip {name} contacts={columns}"
    } else {
      "grid {name} rows={rows} columns={columns} first=top-left along=rows"
    }

    // Spare pins don't count, while faulty and unplugged contacts do.
    text += ["\n", " cables=100\n", " cables=2147483647\n"][rng.below(3)]
    contacts += rows * columns
    if contacts <= 8192 and rng.below(2) == 0 { text += "faulty {name}\nunplugged {name}/1\n" }
  }

  _ = parse("{text}bank Z sockets=1") catch mistake {
    expect mistake.line == text.lines().size and mistake.message.contains("8,192")
    return
  }

  panic("the description was accepted")
}

test "the message gives the limit, however large the number was" {
  size = each("8193", "2147483647", "2147483648", "9223372036854775808", "18446744073709551617")
  rest = "first=top-left along=rows"
  line = each(
    "bank B sockets={size}",
    "strip T contacts={size}",
    "grid G rows={size} columns=1 {rest}",
    "grid G rows=1 columns={size} {rest}",
    "grid G rows={size} columns={size} {rest}",
  )

  expect refusal(line).contains("8,192")
}

test "refuses a plug line whose cable, bank or sockets don't exist" {
  expect complaint("plug") == "expected a cable, such as G/2"
  expect complaint("plug S/2 bank=A socket=1") == "there's no S/2, as S has 1 cable"
  expect complaint("plug T/1 bank=A socket=1\nstrip T contacts=1")
    == "no electrode called 'T' is listed above"
  expect complaint("plug S/1 bank=B socket=1\nbank B sockets=8")
    == "no bank called 'B' is listed above"
  expect complaint("plug S/1 socket=1") == "bank= is missing"
  expect complaint("plug S/1 bank=A") == "socket= is missing"
  expect complaint("plug S/1 bank=A socket=3") is none
  expect complaint("plug S/1 bank=A socket=4") == "S/1 needs sockets 4..9, but bank A ends at 8"
  expect complaint("strip T contacts=1 cables=2147483647\nunplugged T/1\nplug T/1 bank=A socket=2")
    == "T/1 needs sockets 2..2147483648, but bank A ends at 8"
  number = each("0", "9", "", "1..2", "99999999999999999999")
  expect complaint("plug S/1 bank=A socket={number}")
    == "a socket of bank A must be a whole number from 1 to 8, not '{number}'"
}

test "refuses a second plug line for a cable, even one that says the same" {
  expect complaint("plug S/1 bank=A socket=1\nplug S/{each("1", "01")} bank=A socket={each(1, 2)}")
    == "S/1 already has a plug line"
}

test "two plug lines are refused exactly when they share a socket, even a spare or held one" {
  (first, second) = (each(1..=5), each(1..=7))
  start = "strip T contacts=2 cables=4\nstrip U contacts=2\n{each("", "unplugged T/1")}"
  (t, u) = ("plug T/1 bank=A socket={first}", "plug U/1 bank=A socket={second}")
  is_apart = first + 4 <= second or second + 2 <= first
  clash = "can't share socket {max(first, second)} of bank A"
  expect complaint("{start}\n{t}\n{u}") == if is_apart { none } else { "U/1 and T/1 {clash}" }
  expect complaint("{start}\n{u}\n{t}") == if is_apart { none } else { "T/1 and U/1 {clash}" }
  expect complaint("{start}\nbank B sockets=8\n{t}\nplug U/1 bank=B socket={second}") is none
}

test "refuses an aux line whose name or socket is wrong" {
  expect complaint("aux bank=A socket=1") == "a name is missing before 'bank=A'"
  expect refusal("aux unused.2 bank=A socket=1").contains("must start with a letter")
  expect complaint("aux ECG bank=a socket=1") == "no bank called 'a' is listed above"
  expect refusal("aux ECG bank=A socket=9").starts_with("a socket of bank A must be")
}

test "refuses an aux with another column's name, in any case" {
  name = each("recipe", "Divisor")
  expect complaint("aux {name} bank=A socket=1")
    == "{name} is taken, as it's a column of the weight tables"
  expect complaint("aux ECG bank=A socket=1\naux ecg bank=A socket=2")
    == "there's already an aux called ecg"
}

// The complaints when two lines come in this order, and in the other.
fn complaints(first: Str, second: Str) -> (Text?, Text?) {
  (complaint("{first}\n{second}"), complaint("{second}\n{first}"))
}

test "an aux can't have a contact's label, whichever is listed first" {
  name = each("T2b1", "t2B7", "T2b12")
  expect complaints(
    "strip T2b contacts=12\n{each("", "unplugged T2b/1")}",
    "aux {name} bank=A socket=1",
  )
    == (
      "there's already a contact called {name}",
      "one of T2b's contacts would have the name of aux {name}",
    )
}

test "an aux may have a name that's only like a contact's label" {
  name = each(
    "T",
    "T0",
    "T01",
    "T13",
    "T1a",
    "T1_0",
    "TT1",
    "T18446744073709551617",
    "A",
    "all",
    "unused",
  )
  expect complaints("strip T contacts=12", "aux {name} bank=A socket=1") == (none, none)
}

test "a group is refused exactly if its name is a contact's label, in any case" (seed: u64) {
  ward = model.random_ward(seed)
  for electrode in ward.electrodes {
    labels = ward.discs.filter(disc => disc.electrode == electrode).map(disc => copy disc.label)
    listed_at = ward.text.lines().find_where(line => line.words().get(1) == electrode)
      else panic("the electrode isn't listed")
    for ending in ["0", "1", "01", "1a", "{labels.size}", "{labels.size + 1}"] {
      label = "{electrode}{ending}"
      for name in [label, label.lower_ascii()] {
        group = "strip Z contacts=2\ngroup {name} Z\n"
        is_taken = labels.has(label)
        expect mistaken_line(ward.text + group)
          == if is_taken { ward.text.lines().size + 2 } else { none }
        expect mistaken_line(group + ward.text) == if is_taken { listed_at + 3 } else { none }
      }
    }
  }
}

fn mistaken_line(text: Str) -> Int? {
  _ = parse(text) catch mistake { return mistake.line else panic("the mistake has no line") }
  none
}

test "an aux can't share a socket with another, or with a fixed cable" {
  socket = each(1..=8)
  aux = "aux ECG bank=A socket={socket}"
  clash = "can't share socket {socket} of bank A"
  expect complaint("{aux}\naux REF bank=A socket={socket}") == "REF and ECG {clash}"
  found = complaints("plug S/1 bank=A socket=2\n{each("", "unplugged S/1")}", aux)
  if socket is 1 | 8 {
    expect found == (none, none)
  } else {
    expect found == ("ECG and S/1 {clash}", "S/1 and ECG {clash}")
  }
}

test "reads dead sockets, which may be repeated" {
  listed =
    parse("bank A sockets=2\nbank B sockets=8\nstrip S contacts=1\ndead B 5 7..8 5\ndead B 8..8")
  expect listed.dead.map(socket => (socket.bank, socket.number)) == [(1, 5), (1, 7), (1, 8)]
}

test "refuses dead sockets that don't exist" {
  expect complaint(each("dead", "dead A")) == "expected a bank and its sockets, such as A 5 9..10"
  expect complaint("dead B 1") == "no bank called 'B' is listed above"
  expect complaint("dead A 4..2") == "4..2 runs backward"
  expect refusal("dead A 1 {each("0", "9", "7..9", "0..2", "3..", "..3", "1-3", "1,2", "1..2..3")}")
    .starts_with("a socket of bank A must be a whole number from 1 to 8")
}

test "an aux can't be in a dead socket, whichever is listed first" {
  socket = each(1..=5)
  message: Text? = if socket is 1 | 5 {
    none
  } else {
    "ECG can't be in socket {socket} of bank A, which is dead"
  }

  expect complaints("dead A 2..4", "aux ECG bank=A socket={socket}") == (message, message)
}

test "where two lines conflict, the later is the mistake" {
  (one, other) = each(
    ("plug S/1 bank=A socket=1", "plug S/1 bank=A socket=2"),
    ("plug S/1 bank=A socket=1", "aux ECG bank=A socket=6"),
    ("aux ECG bank=A socket=1", "aux Ecg bank=A socket=2"),
    ("aux ECG bank=A socket=1", "dead A 1"),
    ("aux T1 bank=A socket=1", "grid T rows=1 columns=1 first=top-left along=rows"),
  )

  lines = each("{one}\n{other}", "{other}\n{one}")
  expect parse("bank A sockets=8\nstrip S contacts=6\n{lines}\nfaulty S7") fails Mistake {
    line: some(4),
    ..,
  }
}
