import server/scenarios { CommandResult, main_host, run_command, write_file }
import ./folders { files_of }
import ./main { one_strip, ward, ward_with_auxes, warning, with_description }
import ./model

test "--freeze prints a plug line for each cable that has none, in listed order" with scenarios {
  lines = "\nplug G/1 bank=B socket=1\nplug S/1 bank=B socket=9\nplug T/1 bank=A socket=2\n"
  with_description(ward_with_auxes, () => {
    expect run_command("in --freeze") == CommandResult { stdout: lines }
  })
}

test "--freeze prints only plug lines when there's a decimals line" with scenarios {
  with_description("{one_strip}decimals 6\n", () => {
    expect run_command("in --freeze") == CommandResult { stdout: "\nplug S/1 bank=A socket=1\n" }
  })
}

test "--freeze prints nothing if each cable is fixed or unplugged" with scenarios {
  with_description("{ward}\nunplugged G/1 G/2\nplug S/1 bank=B socket=2", () => {
    expect run_command("in --freeze") == CommandResult { stderr: warning("G") }
  })
}

test "--freeze prints nothing if the run fails, and can't be used with --out" with scenarios {
  with_description(ward, () => {
    outcome = run_command("in --freeze {each("--out maps", "--out maps --replace", "--replace")}")
    expect outcome.exit_code == 2 and outcome.stdout == "" and outcome.stderr.contains("--out")
    expect not main_host().edit_disk(disk => disk.is_folder("maps"))
    write_file("in", "{ward}\n{each("strip T contacts=7", "faulty G7")}")
    refused = run_command("in --freeze")
    expect refused.exit_code == 1 and refused.stdout == "" and refused == run_command("in")
  })
}

test "appending what --freeze prints changes no byte of the chart or files" (seed: u64)
    with scenarios {
  drawn = model.random_ward(seed)
  if not drawn.can_fit() { return }
  text = drawn.text.trim_end() + ["\n", "", "\r", " # checked"][seed % 4]
  with_description(text, () => {
    write_file("frozen", text + run_command("in --freeze").stdout)
    expect run_command("frozen") == run_command("in")
    expect files_of("frozen") == files_of("in")
    expect run_command("frozen --freeze").stdout == ""
  })
}

// The words of each of a chart's rows that has a plugged-in cable.
fn cable_rows(chart: Str) -> List<List<Text>> {
  chart.lines()
    .map(line => line.words().map(word => "{word}"))
    .filter(row => row.size > 3 and row[0] != "-" and row[3].contains("/"))
}

test "after --freeze, unplugging a cable moves no other" (seed: u64) with scenarios {
  drawn = model.random_ward(seed)
  if not drawn.can_fit() { return }
  with_description(drawn.text, () => {
    rows = cable_rows(run_command("in").stdout)
    expect rows.size == drawn.plugged().size
    frozen = drawn.text + run_command("in --freeze").stdout
    for cable in drawn.plugged() {
      write_file("in", "{frozen}unplugged {cable.name}")
      expect cable_rows(run_command("in").stdout) == rows.filter(row => row[3] != cable.name)
    }
  })
}
