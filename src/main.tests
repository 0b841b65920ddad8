// These tests run the real main on a simulated machine.
import codec
import sha256
import server/scenarios { CommandResult, main_host, run_command, write_file }
import ./folders { files_in, files_of }
import ./model

pub const ward = """
  bank A sockets=8
  bank B sockets=8
  grid G rows=2 columns=3 first=top-left along=rows cables=3
  strip S contacts=3 cables=4
  """

// Runs a test's commands on a machine whose file `in` holds the description.
pub fn with_description(text: Str, scene: fn()) {
  scenarios.run(main, autostart: false, files: [("in", text)], scene)
}

pub fn refusal(exit_code: Int, message: Str) -> CommandResult {
  CommandResult { exit_code, stderr: "chanmap: {message}\n" }
}

pub fn expect_chart(text: Str, chart: Str, warnings: Str = "") {
  with_description(text, () => {
    expect run_command("in") == CommandResult { stdout: chart, stderr: warnings }
  })
}

pub fn expect_mistake(text: Str, message: Str) {
  with_description(text, () => { expect run_command("in") == refusal(1, message) })
}

test "prints the plug chart" with scenarios {
  chart = """
    Bank  Sockets  Channels  Cable    Contacts  Notes
    A     1..3     1..3      G/1      G1..3
    A     4..6     4..6      G/2      G4..6
    A     7..8     7..8      (empty)

    B     1..4     9..12     S/1      S1..3     1 spare pin at the end
    B     5..8     13..16    (empty)

    """
  with_description(ward, () => { expect run_command("in") == CommandResult { stdout: chart } })
}

test "a mistake is reported with its file and line" with scenarios {
  with_description("{ward}\nstrip T", () => {
    expect run_command("in") == refusal(1, "in:5: contacts= is missing")
    write_file("in", "")
    expect run_command("in") == refusal(1, "in: it lists no bank")
  })
}

test "cables that don't fit are refused" with scenarios {
  with_description("{ward}\nstrip T contacts=7", () => {
    expect run_command("in")
      == refusal(1, "in: the cables need 17 sockets, but the banks have only 16")
  })
}

test "a refusal says which cable is too large, or that one would be split" with scenarios {
  with_description("bank A sockets=8\nbank B sockets=7\nstrip S contacts=11 cables=2,9", () => {
    expect run_command("in")
      == refusal(1, "in: cable S/2 has 9 pins, but no bank has more than 8 sockets")
    write_file("in", "bank A sockets=8\nbank B sockets=8\nstrip S contacts=15 cables=5")
    expect run_command("in") == refusal(
      1,
      "in: the cables need 15 of the 16 sockets, but can't all fit unless one is split between banks",
    )
  })
}

test "a missing file or a wrong option exits with 2" with scenarios {
  with_description(ward, () => {
    expect run_command("x") == refusal(2, "x: no such file or folder")
    expect run_command(each("", "in --what")).exit_code == 2
    expect run_command("--help").stdout.contains("DESCRIPTION")
  })
}

test "the chart shows faulty contacts and unplugged cables" with scenarios {
  chart = """
    Bank  Sockets  Channels  Cable    Contacts  Notes
    A     1..3     1..3      G/2      G4..6
    A     4..7     4..7      S/1      S1..3     faulty: S2 S3; 1 spare pin at the end
    A     8        8         (empty)

    B     1..8     9..16     (empty)

    -     -        -         G/1      G1..3     leave unplugged

    """
  with_description("{ward}\nfaulty S2..3\nunplugged G/1", () => {
    expect run_command("in") == CommandResult { stdout: chart, stderr: warning("S") }
  })
}

test "the chart names a faulty contact on a cable's first or last pin" with scenarios {
  with_description("{ward}\nfaulty G1 G3..4", () => {
    chart = run_command("in").stdout
    expect chart.contains("G1..3     faulty: G1 G3\n") and chart.contains("G4..6     faulty: G4\n")
  })
}

pub fn warning(name: Str) -> Text {
  "chanmap: warning: {name} has no average, as it has fewer than two working contacts\n"
}

test "each named group with fewer than two working contacts gets a warning" with scenarios {
  groups = "group One G1 G1\ngroup Two G1 S1\ngroup Hurt G1..2\ngroup Off G3..6\ngroup Nil G2"
  with_description("{ward}\nfaulty G2\nunplugged G/2\n{groups}", () => {
    outcome = run_command("in")
    expect outcome.exit_code == 0
    expect outcome.stderr == warning("One") + warning("Hurt") + warning("Off") + warning("Nil")
  })
}

test "the warnings and refusals agree with the model" (seed: u64) with scenarios {
  drawn = model.random_ward(seed)
  with_description(drawn.text, () => {
    outcome = run_command("in")
    if drawn.can_fit() {
      small = (drawn.electrode_teams() + drawn.groups).filter(team => drawn.working(team).size < 2)
      expect outcome.exit_code == 0
      expect outcome.stderr == small.map(team => warning(team.name)).join("")
    } else {
      expect outcome.exit_code == 1 and outcome.stdout == ""
      expect outcome.stderr.starts_with("chanmap: in: ")
    }
  })
}

test "a slip in a size is a mistake on its line, and nothing is charted or saved" with scenarios {
  grid = "first=top-left along=rows\nunplugged G/1\n"
  (text, message) = each(
    (
      "bank A sockets=8192\nstrip S contacts=4\nbank B sockets=1\n",
      "in:3: B brings the sockets to 8,193 in all, but the limit is 8,192",
    ),
    (
      "bank A sockets=8\nstrip S contacts=5\ngrid G rows=89 columns=92 {grid}",
      "in:3: G brings the contacts to 8,193 in all, but the limit is 8,192",
    ),
    (
      "bank A sockets=8\nstrip S contacts=4\ngrid G rows=8000 columns=8000 {grid}",
      "in:3: G brings the contacts to 64,000,004 in all, but the limit is 8,192",
    ),
    (
      "bank A sockets=2147483647\nstrip S contacts=4\n",
      "in:1: sockets must be a whole number from 1 to 8,192, not '2147483647'",
    ),
  )

  with_description(text, () => {
    expect run_command(each("in", "in --out maps")) == refusal(1, message)
    expect not main_host().edit_disk(disk => disk.is_folder("maps"))
  })
}

test "exactly 8,192 sockets and contacts are accepted" with scenarios {
  text = """
    bank A sockets=8
    bank B sockets=8184
    strip S contacts=4 cables=8
    grid G rows=89 columns=92 first=top-left along=rows
    unplugged G/1
    """
  chart = """
    Bank  Sockets  Channels  Cable    Contacts  Notes
    A     1..8     1..8      S/1      S1..4     4 spare pins at the end

    B     1..8184  9..8192   (empty)

    -     -        -         G/1      G1..8188  leave unplugged

    """
  with_description(text, () => {
    expect run_command("in") == CommandResult { stdout: chart, stderr: warning("G") }
  })
}

test "only the cables with no plug line are rearranged" with scenarios {
  text = """
    bank A sockets=13
    strip S contacts=4
    strip T contacts=6
    strip U contacts=3
    plug U/1 bank=A socket=7
    """
  chart = """
    Bank  Sockets  Channels  Cable  Contacts  Notes
    A     1..6     1..6      T/1    T1..6
    A     7..9     7..9      U/1    U1..3
    A     10..13   10..13    S/1    S1..4

    """
  with_description(text, () => { expect run_command("in") == CommandResult { stdout: chart } })
}

test "a cable that's fixed in a held socket is a mistake on the later line" with scenarios {
  text = """
    bank A sockets=16
    strip S contacts=4 cables=6
    strip T contacts=4
    unplugged S/1
    plug S/1 bank=A socket=1
    plug T/1 bank=A socket=6
    """
  with_description(text, () => {
    expect run_command("in") == refusal(1, "in:6: T/1 and S/1 can't share socket 6 of bank A")
  })
}

test "a refusal counts only the free sockets, and the cables with no plug line" with scenarios {
  start =
    "bank A sockets=10\nstrip S contacts=2\nplug S/1 bank=A socket=5\n{each("", "unplugged S/1")}"
  (sizes, message) = each(
    (
      "contacts=9 cables=3",
      "the cables with no plug line need 9 sockets, but the banks have only 8 free",
    ),
    ("contacts=5", "cable T/1 has 5 pins, but no bank has more than 4 free sockets in a row"),
    (
      "contacts=8 cables=3,3,2",
      "the cables with no plug line need 8 of the 8 free sockets, but can't all fit unless one is split",
    ),
  )

  with_description("{start}\nstrip T {sizes}", () => {
    expect run_command("in") == refusal(1, "in: {message}")
  })
}

const ward_with_auxes = """
  bank A sockets=16
  bank B sockets=16
  grid G rows=4 columns=4 first=top-left along=rows cables=8
  strip S contacts=4 cables=6
  strip T contacts=2
  plug G/2 bank=A socket=4
  aux REF bank=A socket=1
  aux ECG1 bank=B socket=16
  """

test "each aux has its own row in the chart" with scenarios {
  chart = """
    Bank  Sockets  Channels  Cable    Contacts  Notes
    A     1        1         (aux)    REF
    A     2..3     2..3      T/1      T1..2
    A     4..11    4..11     G/2      G9..16
    A     12..16   12..16    (empty)

    B     1..8     17..24    G/1      G1..8
    B     9..14    25..30    S/1      S1..4     2 spare pins at the end
    B     15       31        (empty)
    B     16       32        (aux)    ECG1

    """
  with_description(ward_with_auxes, () => {
    expect run_command("in") == CommandResult { stdout: chart }
  })
}

test "an electrode whose contact has an earlier aux's name is the mistake" with scenarios {
  with_description("bank A sockets=16\naux ecg2 bank=A socket=16\nstrip ECG contacts=4\n", () => {
    expect run_command("in")
      == refusal(1, "in:3: one of ECG's contacts would have the name of aux ecg2")
  })
}

test "a group whose name was forgotten is a mistake on its line" with scenarios {
  with_description("bank A sockets=4\nstrip S contacts=4\ngroup S1 S2 S3\n", () => {
    expect run_command("in") == refusal(
      1,
      "in:3: S1 is a contact, but a group needs a name of its own before its contacts",
    )
  })
}

test "an electrode whose contact has an earlier group's name is the mistake" with scenarios {
  start = "bank A sockets=4\nstrip S contacts=4\ngroup t2 S1..3\n"
  with_description("{start}strip T contacts=2\nunplugged T/1\n", () => {
    expect run_command("in")
      == refusal(1, "in:4: one of T's contacts would have the name of group t2")
  })
}

test "the chart has separate rows for held, dead and other empty sockets" with scenarios {
  text = """
    bank A sockets=20
    strip S contacts=6
    strip T contacts=4
    strip U contacts=2
    unplugged S/1
    plug S/1 bank=A socket=4
    dead A 6
    dead A 19..20
    dead A 20
    """
  chart = """
    Bank  Sockets  Channels  Cable    Contacts  Notes
    A     1..2     1..2      U/1      U1..2
    A     3        3         (empty)
    A     4..5     4..5      (empty)            held for S/1
    A     6        6         (dead)
    A     7..9     7..9      (empty)            held for S/1
    A     10..13   10..13    T/1      T1..4
    A     14..18   14..18    (empty)
    A     19..20   19..20    (dead)

    -     -        -         S/1      S1..6     leave unplugged

    """
  with_description(text, () => {
    expect run_command("in") == CommandResult { stdout: chart, stderr: warning("S") }
  })
}

test "the chart shows a contact in a dead socket as faulty" with scenarios {
  text = """
    bank A sockets=16
    strip S contacts=4 cables=6
    strip T contacts=4
    faulty S4
    plug S/1 bank=A socket=1
    dead A 2
    dead A 6..7
    dead A 10
    """
  chart = """
    Bank  Sockets  Channels  Cable    Contacts  Notes
    A     1..6     1..6      S/1      S1..4     faulty: S2 S4; 2 spare pins at the end
    A     7        7         (dead)
    A     8..9     8..9      (empty)
    A     10       10        (dead)
    A     11..14   11..14    T/1      T1..4
    A     15..16   15..16    (empty)

    """
  with_description(text, () => { expect run_command("in") == CommandResult { stdout: chart } })
}

test "a cable with no plug line is refused rather than put in a dead socket" with scenarios {
  (sockets, message) = each(
    ("5", "cable S/1 has 5 pins, but no bank has more than 4 free sockets in a row"),
    ("1..9", "the cables with no plug line need 5 sockets, but the banks have only 0 free"),
  )

  with_description("bank A sockets=9\nstrip S contacts=5\ndead A {sockets}\n", () => {
    expect run_command("in") == refusal(1, "in: {message}")
  })
}

test "--freeze prints a plug line for each cable that has none, in listed order" with scenarios {
  lines = "\nplug G/1 bank=B socket=1\nplug S/1 bank=B socket=9\nplug T/1 bank=A socket=2\n"
  with_description(ward_with_auxes, () => {
    expect run_command("in --freeze") == CommandResult { stdout: lines }
  })
}

test "--freeze prints nothing if each cable is fixed or unplugged" with scenarios {
  with_description("{ward}\nunplugged G/1 G/2\nplug S/1 bank=B socket=2", () => {
    expect run_command("in --freeze") == CommandResult { stderr: warning("G") }
  })
}

test "--freeze prints nothing if the run fails, and can't be used with --out" with scenarios {
  with_description(ward, () => {
    outcome = run_command("in --freeze {each("--out maps", "--out maps --replace", "--replace")}")
    expect outcome.exit_code == 2 and outcome.stdout == "" and outcome.stderr.contains("--out")
    expect not main_host().edit_disk(disk => disk.is_folder("maps"))
    write_file("in", "{ward}\n{each("strip T contacts=7", "faulty G7")}")
    refused = run_command("in --freeze")
    expect refused.exit_code == 1 and refused.stdout == "" and refused == run_command("in")
  })
}

test "appending what --freeze prints changes no byte of the chart or files" (seed: u64)
    with scenarios {
  drawn = model.random_ward(seed)
  if not drawn.can_fit() { return }
  text = drawn.text.trim_end() + ["\n", "", "\r", " # checked"][seed % 4]
  with_description(text, () => {
    write_file("frozen", text + run_command("in --freeze").stdout)
    expect run_command("frozen") == run_command("in")
    expect files_of("frozen") == files_of("in")
    expect run_command("frozen --freeze").stdout == ""
  })
}

// The words of each of a chart's rows that has a plugged-in cable.
fn cable_rows(chart: Str) -> List<List<Text>> {
  chart.lines()
    .map(line => line.words().map(word => "{word}"))
    .filter(row => row.size > 3 and row[0] != "-" and row[3].contains("/"))
}

test "after --freeze, unplugging a cable moves no other" (seed: u64) with scenarios {
  drawn = model.random_ward(seed)
  if not drawn.can_fit() { return }
  with_description(drawn.text, () => {
    rows = cable_rows(run_command("in").stdout)
    expect rows.size == drawn.plugged().size
    frozen = drawn.text + run_command("in --freeze").stdout
    for cable in drawn.plugged() {
      write_file("in", "{frozen}unplugged {cable.name}")
      expect cable_rows(run_command("in").stdout) == rows.filter(row => row[3] != cable.name)
    }
  })
}

const one_strip = "bank A sockets=5\nstrip S contacts=4\n"

fn first_recipe(table: Str) -> Text { files_in("maps")["weights-{table}.csv"].lines()[1] }

test "a decimals line divides the weights, and either form replaces the other" with scenarios {
  chart = """
    Bank  Sockets  Channels  Cable    Contacts  Notes
    A     1..4     1..4      S/1      S1..4
    A     5        5         (empty)

    """
  chart_with_aux = """
    Bank  Sockets  Channels  Cable  Contacts  Notes
    A     1..4     1..4      S/1    S1..4     faulty: S2 S3
    A     5        5         (aux)  ECG

    """
  whole = "{one_strip}polarity contact-minus-average\n"
  with_description("{whole}decimals 4\n", () => {
    expect run_command("in --out maps") == CommandResult { stdout: chart }
    expect first_recipe("common-average") == "S1-avg(all),1,0.7500,-0.2500,-0.2500,-0.2500,0"
    expect first_recipe("bipolar") == "S1-S2,1,1.0000,-1.0000,0,0,0"

    write_file("in", whole)
    expect run_command("in --out maps --replace") == CommandResult { stdout: chart }
    expect first_recipe("common-average") == "S1-avg(all),4,3,-1,-1,-1,0"

    write_file(
      "in",
      "decimals 9  # already divided\n{one_strip}faulty S2..3\naux ECG bank=A socket=5\n",
    )
    expect run_command("in --out maps --replace") == CommandResult { stdout: chart_with_aux }
    expect first_recipe("common-average") == "avg(all)-S1,1,-0.500000000,0,0,0.500000000,0"
  })
}

test "--freeze prints only plug lines when there's a decimals line" with scenarios {
  with_description("{one_strip}decimals 6\n", () => {
    expect run_command("in --freeze") == CommandResult { stdout: "\nplug S/1 bank=A socket=1\n" }
  })
}

test "a wrong or second decimals line is a mistake on its line" with scenarios {
  wrong = "decimals takes one whole number, from 4 to 9"
  (text, message) = each(
    ("{one_strip}decimals 3\n", "in:3: {wrong}"),
    ("decimals 10\n{one_strip}", "in:1: {wrong}"),
    ("{one_strip}decimals\n", "in:3: {wrong}"),
    ("decimals 6\n{one_strip}decimals 6\n", "in:4: there's already a decimals line"),
  )

  with_description(text, () => { expect run_command("in") == refusal(1, message) })
}

test "a decimals line changes nothing but the weight tables" (seed: u64) with scenarios {
  drawn = model.random_ward(seed)
  with_description(drawn.text, () => {
    commands = ["in", "in --freeze", "in --out maps --replace"]
    outcomes = commands.map(command => run_command(command))
    earlier = files_in("maps")
    write_file("in", drawn.text_with_decimals(seed).0)
    expect commands.map(command => run_command(command)) == outcomes
    later = files_in("maps")
    expect later.size == if drawn.can_fit() { 9 } else { 0 }
    for name, text in later {
      if not name.starts_with("weights-") { expect text == earlier[name] }
    }
  })
}

// Other tests check what the files mean. This one notices any change at all, such as to a color.
test "the nine files are the same as they've been, byte for byte" with scenarios {
  text = """
    bank A sockets=24
    bank B sockets=16
    grid G rows=4 columns=5 first=bottom-right along=columns snake=yes cables=12,10
    strip AT contacts=6 cables=8
    strip PT contacts=8 first=right cables=4
    faulty G12..13
    faulty AT6
    unplugged PT/1
    group Temporal AT PT G1..4
    """
  chart = """
    Bank  Sockets  Channels  Cable    Contacts  Notes
    A     1..12    1..12     G/1      G1..12    faulty: G12
    A     13..22   13..22    G/2      G13..20   faulty: G13; 2 spare pins at the end
    A     23..24   23..24    (empty)

    B     1..8     25..32    AT/1     AT1..6    faulty: AT6; 2 spare pins at the end
    B     9..12    33..36    PT/2     PT5..8
    B     13..16   37..40    (empty)

    -     -        -         PT/1     PT1..4    leave unplugged

    """

  // How each file's SHA-256 begins.
  digests = [
    ("plug-chart.txt", "59a7d8263ce7c250"),
    ("channels.csv", "c89616363e655ad2"),
    ("neighbors.csv", "4adbfcdc6832246c"),
    ("weights-bipolar.csv", "61b577bd0ab792dc"),
    ("weights-common-average.csv", "6d2ead9bfe355bc6"),
    ("weights-electrode-average.csv", "a694ad3fdedd0af5"),
    ("weights-group-average.csv", "6848b6adfde1361f"),
    ("electrodes.svg", "f00f5366dc1bdd9d"),
    ("banks.svg", "8a494e3fd39145dc"),
  ]

  with_description(text, () => {
    expect run_command("in -o maps") == CommandResult { stdout: chart }
    saved = files_in("maps")
    expect saved.size == 9
    for (name, digest) in digests {
      expect codec.hex(sha256.sha256(saved[name])).starts_with(digest)
    }

    write_file("in", "{text}\nfaulty G1")
    expect run_command("in --out maps")
      == refusal(2, "maps has an earlier run's files; use --replace to replace them")
    expect files_in("maps") == saved
  })
}

// Both have free stretches of 16 and 8 sockets. `fitting.Order` says why their charts must differ.
test "cables are rearranged one way if every socket is free, and another if not" with scenarios {
  strips = "strip S contacts=4\nstrip T contacts=4\nstrip U contacts=10\n"
  all_free = """
    Bank  Sockets  Channels  Cable    Contacts  Notes
    A     1..4     1..4      S/1      S1..4
    A     5..14    5..14     U/1      U1..10
    A     15..16   15..16    (empty)

    B     1..4     17..20    T/1      T1..4
    B     5..8     21..24    (empty)

    """
  one_dead = """
    Bank  Sockets  Channels  Cable    Contacts  Notes
    A     1..10    1..10     U/1      U1..10
    A     11..16   11..16    (empty)

    B     1..4     17..20    S/1      S1..4
    B     5..8     21..24    T/1      T1..4
    B     9        25        (dead)

    """
  expect_chart("bank A sockets=16\nbank B sockets=8\n{strips}", all_free)
  expect_chart("bank A sockets=16\nbank B sockets=9\n{strips}dead B 9\n", one_dead)
}

test "a file may have a byte-order mark, comments and mixed line ends" with scenarios {
  text =
    "\u{feff}bank A sockets=6\r\nstrip S contacts=4 # left side\rfaulty S2 #S3\ngroup Tip S1..2"
  chart = """
    Bank  Sockets  Channels  Cable    Contacts  Notes
    A     1..4     1..4      S/1      S1..4     faulty: S2
    A     5..6     5..6      (empty)

    """
  expect_chart(text, chart, warning("Tip"))
}

test "only the first mistake is reported" with scenarios {
  text = "bank A sockets=8\nstrip S contacts=4\naux ECG bank=A socket=7\ndead A 6..8\nfaulty S9\n"
  expect_mistake(text, "in:4: ECG can't be in socket 7 of bank A, which is dead")
}

test "a group may have a bank's name, and an aux a group's or an electrode's" with scenarios {
  text = """
    bank A sockets=6
    strip S contacts=4
    group Tip S1..2
    group A S3..4
    aux Tip bank=A socket=1
    aux S bank=A socket=6
    """
  chart = """
    Bank  Sockets  Channels  Cable  Contacts  Notes
    A     1        1         (aux)  Tip
    A     2..5     2..5      S/1    S1..4
    A     6        6         (aux)  S

    """
  expect_chart(text, chart)
}
