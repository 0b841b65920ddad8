// These tests run the real main on a simulated machine.
import server/scenarios {
  CommandResult, check_all_or_nothing, check_concurrent, read_file, run_command, write_file,
}

const ward = """
  bank A sockets=8
  bank B sockets=8
  grid G rows=2 columns=3 first=top-left along=rows cables=3
  strip S contacts=3 cables=4
  """

// Runs a test's commands on a machine whose file `in` holds the description.
fn with_description(text: Str, scene: fn()) {
  scenarios.run(main, autostart: false, files: [("in", text)], scene)
}

fn refusal(exit_code: Int, message: Str) -> CommandResult {
  CommandResult { exit_code, stderr: "chanmap: {message}\n" }
}

test "prints the plug chart" with scenarios {
  chart = """
    Bank  Sockets  Channels  Cable    Contacts  Notes
    A     1..3     1..3      G/1      G1..3
    A     4..6     4..6      G/2      G4..6
    A     7..8     7..8      (empty)

    B     1..4     9..12     S/1      S1..3     1 spare pin at the end
    B     5..8     13..16    (empty)

    """
  with_description(ward, () => { expect run_command("in") == CommandResult { stdout: chart } })
}

test "a mistake is reported with its file and line" with scenarios {
  with_description("{ward}\nstrip T", () => {
    expect run_command("in") == refusal(1, "in:5: contacts= is missing")
  })
}

test "cables that don't fit are refused" with scenarios {
  with_description("{ward}\nstrip T contacts=7", () => {
    expect run_command("in")
      == refusal(1, "in: the cables need 17 sockets, but the banks have only 16")
  })
}

test "a missing file or a wrong option exits with 2" with scenarios {
  with_description(ward, () => {
    expect run_command("x") == refusal(2, "x: no such file or folder")
    expect run_command(each("", "in --what")).exit_code == 2
    expect run_command("--help").stdout.contains("DESCRIPTION")
  })
}

test "the chart shows faulty contacts and unplugged cables" with scenarios {
  chart = """
    Bank  Sockets  Channels  Cable    Contacts  Notes
    A     1..3     1..3      G/2      G4..6
    A     4..7     4..7      S/1      S1..3     faulty: S2 S3; 1 spare pin at the end
    A     8        8         (empty)

    B     1..8     9..16     (empty)

    -     -        -         G/1      G1..3     leave unplugged

    """
  with_description("{ward}\nfaulty S2..3\nunplugged G/1", () => {
    warning = "chanmap: warning: S has no average, as it has fewer than two working contacts\n"
    expect run_command("in") == CommandResult { stdout: chart, stderr: warning }
  })
}

test "saves the files, and replaces them only when asked" with scenarios {
  with_description(ward, () => {
    first = run_command("in --out maps")
    expect first.exit_code == 0 and read_file("maps/plug-chart.txt") == first.stdout
    write_file("in", "{ward}\nfaulty G1")
    expect run_command("in --out maps")
      == refusal(2, "maps has an earlier run's files; use --replace to replace them")
    expect read_file("maps/plug-chart.txt") == first.stdout
    expect run_command("in --out maps --replace").exit_code == 0
    expect read_file("maps/channels.csv") is some(table) and table.contains("1,G1,faulty")
  })
}

test "a refused description leaves the earlier files as they were" with scenarios {
  with_description(ward, () => {
    first = run_command("in --out maps")
    write_file("in", "{ward}\nfaulty G7")
    expect run_command("in --out maps --replace").exit_code == 1
    expect read_file("maps/plug-chart.txt") == first.stdout
  })
}

test "never replaces anything but its own files" with scenarios {
  with_description(ward, () => {
    advice = "choose a folder that's only for the output"
    write_file("study/night1.edf", "recording")
    expect run_command("in --out study --replace") == refusal(2, "study holds night1.edf; {advice}")
    write_file("nested/channels.csv/notes", "notes")
    expect run_command("in --out nested --replace")
      == refusal(2, "nested holds channels.csv; {advice}")
    write_file("own/plug-chart.txt", ward)
    expect run_command("own/plug-chart.txt --out own --replace")
      == refusal(2, "own holds the description; {advice}")
    write_file("plain", "text")
    expect run_command("in --out plain --replace") == refusal(2, "plain isn't a folder")
    expect read_file("study/night1.edf") == "recording" and read_file("plain") == "text"
    expect run_command("in --replace").exit_code == 2
  })
}

test "whatever fails, the folder has the old run's files or the new one's" with scenarios {
  with_description(ward, () => {
    expect run_command("in --out maps").exit_code == 0
    write_file("in", "{ward}\nunplugged G/1")
    check_all_or_nothing("in --out maps --replace")
  })
}

test "two runs at once act as if one ran after the other" with scenarios {
  with_description(ward, () => {
    write_file("other", "{ward}\nunplugged G/1")
    check_concurrent("in --out maps --replace", "other --out maps --replace", busy: ["busy"])
  })
}
