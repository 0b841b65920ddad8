// These tests run the real main on a simulated machine. Other modules' tests share the helpers.
import codec
import sha256
import server/scenarios { CommandResult, main_host, run_command, write_file }
import ./folders { files_in }
import ./model

pub const ward = """
  bank A sockets=8
  bank B sockets=8
  grid G rows=2 columns=3 first=top-left along=rows cables=3
  strip S contacts=3 cables=4
  """

pub const one_strip = "bank A sockets=5\nstrip S contacts=4\n"

pub const ward_with_auxes = """
  bank A sockets=16
  bank B sockets=16
  grid G rows=4 columns=4 first=top-left along=rows cables=8
  strip S contacts=4 cables=6
  strip T contacts=2
  plug G/2 bank=A socket=4
  aux REF bank=A socket=1
  aux ECG1 bank=B socket=16
  """

// Runs a test's commands on a machine whose file `in` holds the description.
pub fn with_description(text: Str, scene: fn()) {
  scenarios.run(main, autostart: false, files: [("in", text)], scene)
}

pub fn refusal(exit_code: Int, message: Str) -> CommandResult {
  CommandResult { exit_code, stderr: "chanmap: {message}\n" }
}

pub fn warning(name: Str) -> Text {
  "chanmap: warning: {name} has no average, as it has fewer than two working contacts\n"
}

pub fn expect_chart(text: Str, chart: Str, warnings: Str = "") {
  with_description(text, () => {
    expect run_command("in") == CommandResult { stdout: chart, stderr: warnings }
  })
}

pub fn expect_mistake(text: Str, message: Str) {
  with_description(text, () => { expect run_command("in") == refusal(1, message) })
}

// Whole runs.

// Other tests check what the files mean. This one notices any change at all, such as to a color.
test "the nine files are the same as they've been, byte for byte" with scenarios {
  text = """
    bank A sockets=24
    bank B sockets=16
    grid G rows=4 columns=5 first=bottom-right along=columns snake=yes cables=12,10
    strip AT contacts=6 cables=8
    strip PT contacts=8 first=right cables=4
    faulty G12..13
    faulty AT6
    unplugged PT/1
    group Temporal AT PT G1..4
    """
  chart = """
    Bank  Sockets  Channels  Cable    Contacts  Notes
    A     1..12    1..12     G/1      G1..12    faulty: G12
    A     13..22   13..22    G/2      G13..20   faulty: G13; 2 spare pins at the end
    A     23..24   23..24    (empty)

    B     1..8     25..32    AT/1     AT1..6    faulty: AT6; 2 spare pins at the end
    B     9..12    33..36    PT/2     PT5..8
    B     13..16   37..40    (empty)

    -     -        -         PT/1     PT1..4    leave unplugged

    """

  // How each file's SHA-256 begins.
  digests = [
    ("plug-chart.txt", "59a7d8263ce7c250"),
    ("channels.csv", "c89616363e655ad2"),
    ("neighbors.csv", "4adbfcdc6832246c"),
    ("weights-bipolar.csv", "61b577bd0ab792dc"),
    ("weights-common-average.csv", "6d2ead9bfe355bc6"),
    ("weights-electrode-average.csv", "a694ad3fdedd0af5"),
    ("weights-group-average.csv", "6848b6adfde1361f"),
    ("electrodes.svg", "f00f5366dc1bdd9d"),
    ("banks.svg", "8a494e3fd39145dc"),
  ]

  with_description(text, () => {
    expect run_command("in -o maps") == CommandResult { stdout: chart }
    saved = files_in("maps")
    expect saved.size == 9
    for (name, digest) in digests {
      expect codec.hex(sha256.sha256(saved[name])).starts_with(digest)
    }

    write_file("in", "{text}\nfaulty G1")
    expect run_command("in --out maps")
      == refusal(2, "maps has an earlier run's files; use --replace to replace them")
    expect files_in("maps") == saved
  })
}

test "a missing file or a wrong option exits with 2" with scenarios {
  with_description(ward, () => {
    expect run_command("x") == refusal(2, "x: no such file or folder")
    expect run_command(each("", "in --what", "in --replace")).exit_code == 2
    expect run_command("--help").stdout.contains("DESCRIPTION")
  })
}

test "a file may have a byte-order mark, comments and mixed line ends" with scenarios {
  text =
    "\u{feff}bank A sockets=6\r\nstrip S contacts=4 # left side\rfaulty S2 #S3\ngroup Tip S1..2"
  chart = """
    Bank  Sockets  Channels  Cable    Contacts  Notes
    A     1..4     1..4      S/1      S1..4     faulty: S2
    A     5..6     5..6      (empty)

    """
  expect_chart(text, chart, warning("Tip"))
}

test "a group may have a bank's name, and an aux a group's or an electrode's" with scenarios {
  text = """
    bank A sockets=6
    strip S contacts=4
    group Tip S1..2
    group A S3..4
    aux Tip bank=A socket=1
    aux S bank=A socket=6
    """
  chart = """
    Bank  Sockets  Channels  Cable  Contacts  Notes
    A     1        1         (aux)  Tip
    A     2..5     2..5      S/1    S1..4
    A     6        6         (aux)  S

    """
  expect_chart(text, chart)
}

test "exactly 8,192 sockets and contacts are accepted" with scenarios {
  text = """
    bank A sockets=8
    bank B sockets=8184
    strip S contacts=4 cables=8
    grid G rows=89 columns=92 first=top-left along=rows
    unplugged G/1
    """
  chart = """
    Bank  Sockets  Channels  Cable    Contacts  Notes
    A     1..8     1..8      S/1      S1..4     4 spare pins at the end

    B     1..8184  9..8192   (empty)

    -     -        -         G/1      G1..8188  leave unplugged

    """
  expect_chart(text, chart, warning("G"))
}

// Mistakes in a description.

test "a mistake is reported with its file and line" with scenarios {
  with_description("{ward}\nstrip T", () => {
    expect run_command("in") == refusal(1, "in:5: contacts= is missing")
    write_file("in", "")
    expect run_command("in") == refusal(1, "in: it lists no bank")
  })
}

test "only the first mistake is reported" with scenarios {
  text = "bank A sockets=8\nstrip S contacts=4\naux ECG bank=A socket=7\ndead A 6..8\nfaulty S9\n"
  expect_mistake(text, "in:4: ECG can't be in socket 7 of bank A, which is dead")
}

test "a slip in a size is a mistake on its line, and nothing is charted or saved" with scenarios {
  grid = "first=top-left along=rows\nunplugged G/1\n"
  (text, message) = each(
    (
      "bank A sockets=8192\nstrip S contacts=4\nbank B sockets=1\n",
      "in:3: B brings the sockets to 8,193 in all, but the limit is 8,192",
    ),
    (
      "bank A sockets=8\nstrip S contacts=5\ngrid G rows=89 columns=92 {grid}",
      "in:3: G brings the contacts to 8,193 in all, but the limit is 8,192",
    ),
    (
      "bank A sockets=8\nstrip S contacts=4\ngrid G rows=8000 columns=8000 {grid}",
      "in:3: G brings the contacts to 64,000,004 in all, but the limit is 8,192",
    ),
    (
      "bank A sockets=2147483647\nstrip S contacts=4\n",
      "in:1: sockets must be a whole number from 1 to 8,192, not '2147483647'",
    ),
  )

  with_description(text, () => {
    expect run_command(each("in", "in --out maps")) == refusal(1, message)
    expect not main_host().edit_disk(disk => disk.is_folder("maps"))
  })
}

test "a cable that's fixed in a held socket is a mistake on the later line" with scenarios {
  text = """
    bank A sockets=16
    strip S contacts=4 cables=6
    strip T contacts=4
    unplugged S/1
    plug S/1 bank=A socket=1
    plug T/1 bank=A socket=6
    """
  expect_mistake(text, "in:6: T/1 and S/1 can't share socket 6 of bank A")
}

test "an electrode whose contact has an earlier aux's name is the mistake" with scenarios {
  expect_mistake(
    "bank A sockets=16\naux ecg2 bank=A socket=16\nstrip ECG contacts=4\n",
    "in:3: one of ECG's contacts would have the name of aux ecg2",
  )
}

test "an electrode whose contact has an earlier group's name is the mistake" with scenarios {
  start = "bank A sockets=4\nstrip S contacts=4\ngroup t2 S1..3\n"
  expect_mistake(
    "{start}strip T contacts=2\nunplugged T/1\n",
    "in:4: one of T's contacts would have the name of group t2",
  )
}

test "a group whose name was forgotten is a mistake on its line" with scenarios {
  expect_mistake(
    "bank A sockets=4\nstrip S contacts=4\ngroup S1 S2 S3\n",
    "in:3: S1 is a contact, but a group needs a name of its own before its contacts",
  )
}

test "a wrong or second decimals line is a mistake on its line" with scenarios {
  wrong = "decimals takes one whole number, from 4 to 9"
  (text, message) = each(
    ("{one_strip}decimals 3\n", "in:3: {wrong}"),
    ("decimals 10\n{one_strip}", "in:1: {wrong}"),
    ("{one_strip}decimals\n", "in:3: {wrong}"),
    ("decimals 6\n{one_strip}decimals 6\n", "in:4: there's already a decimals line"),
  )

  expect_mistake(text, message)
}

// Warnings.

test "each named group with fewer than two working contacts gets a warning" with scenarios {
  groups = "group One G1 G1\ngroup Two G1 S1\ngroup Hurt G1..2\ngroup Off G3..6\ngroup Nil G2"
  with_description("{ward}\nfaulty G2\nunplugged G/2\n{groups}", () => {
    outcome = run_command("in")
    expect outcome.exit_code == 0
    expect outcome.stderr == warning("One") + warning("Hurt") + warning("Off") + warning("Nil")
  })
}

test "the warnings and refusals agree with the model" (seed: u64) with scenarios {
  drawn = model.random_ward(seed)
  with_description(drawn.text, () => {
    outcome = run_command("in")
    if drawn.can_fit() {
      small = (drawn.electrode_teams() + drawn.groups).filter(team => drawn.working(team).size < 2)
      expect outcome.exit_code == 0
      expect outcome.stderr == small.map(team => warning(team.name)).join("")
    } else {
      expect outcome.exit_code == 1 and outcome.stdout == ""
      expect outcome.stderr.starts_with("chanmap: in: ")
    }
  })
}
