// Which files a run takes for its own and replaces, and which it keeps.
import file_details
import server/scenarios { main_host, run_command, write_file }
import ./folders { expect_kept, files_in, files_of, prepare }
import ./main { ward, with_description }
import ./model

test "the files of any run can be replaced" (seed: u64) with scenarios {
  drawn = model.random_ward(seed)
  if not drawn.can_fit() { return }
  with_description("{drawn.text}bank WithAVeryLongName sockets=1", () => {
    expect run_command("in --out maps").exit_code == 0
    write_file("in", ward)
    expect run_command("in --out maps --replace").exit_code == 0
  })
}

test "a run's files can be replaced, however long any name is" with scenarios {
  text = """
    bank BANK sockets=8
    strip STRIP contacts=4 cables=2
    faulty STRIP1
    unplugged STRIP/2
    plug STRIP/2 bank=BANK socket=5
    grid GRID rows=1 columns=2 first=top-left along=rows
    group GROUP STRIP GRID
    aux AUX bank=BANK socket=8
    """
  name = "N".repeat(each(2030, 4090, 4200, 70_000))
  with_description(text.replace(each("BANK", "STRIP", "GRID", "GROUP", "AUX"), name), () => {
    expect run_command("in --out maps").exit_code == 0
    expect run_command("in --out maps --replace").exit_code == 0
    write_file("in", ward)
    expect run_command("in --out maps --replace").exit_code == 0
    expect files_in("maps") == files_of("in")
  })
}

test "a run's files are replaced even if they were added to and made read-only" with scenarios {
  with_description(ward, () => {
    prepare(:earlier_run)
    for name, text in files_in("maps") {
      write_file("maps/{name}", "{text}Check S2 again.\n")
      main_host()
        .run_function(() => file_details.chmod("maps/{name}", 0o400) catch e { panic("{e}") })
    }

    expect run_command("in --out maps --replace").exit_code == 0
    expect files_in("maps") == files_of("in")
  })
}

test "a file that no run wrote is kept, whichever of a run's names it has" with scenarios {
  with_description(ward, () => {
    name = each(File.all).file_name
    own = each(
      "",
      ward,
      "Bank  Cable\n",
      "channel,label\n",
      "name,impedance\nG1,4.2\n",
      "<svg viewBox='0 0 9 9'/>",
      "<svg xmlns='http://www.w3.org/2000/svg'><text>my sketch</text></svg>\n",
    )
    prepare(each(:no_folder, :earlier_run))
    write_file("maps/{name}", own)
    expect_kept(name)
  })
}

test "a chart is kept if its headings differ, however far apart they are" with scenarios {
  with_description(ward, () => {
    gap = " ".repeat(each(2, 70_000))
    ending = each("", "Note", "No tes", "Remarks")
    write_file("maps/plug-chart.txt", "Bank  Sockets  Channels  Cable  Contacts{gap}{ending}")
    expect_kept("plug-chart.txt")
  })
}

// How diagrams have always begun. It's written out here, since saved ones have to go on counting.
fn diagram_start(title: Str, size: Str) -> Text {
  """
    <svg xmlns='http://www.w3.org/2000/svg' width='{size}' height='{size}' viewBox='0 0 {size} {size}' font-family='Helvetica, Arial, sans-serif'>
    <title>{title}</title>

    """
}

const diagram_titles: List<(Text, Text)> = [
  ("electrodes.svg", "Electrodes"),
  ("banks.svg", "Amplifier banks"),
]

test "a diagram with the program's first two lines is replaced, whatever its sizes" with scenarios {
  (name, title) = each(diagram_titles)
  start = each(
    diagram_start(title, "8"),
    diagram_start(title, "524344"),
    diagram_start(title, "992").replace("width='992'", "width='1200'"),
  )

  with_description(ward, () => {
    write_file("maps/{name}", "{start}<text>my note</text></svg>\n")
    expect run_command("in --out maps").stderr.contains("use --replace")
    expect run_command("in --out maps --replace").exit_code == 0
    expect files_in("maps") == files_of("in")
  })
}

test "a diagram is kept if its first two lines differ anywhere but in a size" with scenarios {
  (name, title) = each(diagram_titles)
  start = diagram_start(title, "8")
  (removed, added) = each((1, ""), (1, "X"), (1, "7"), (0, " "))
  with_description(ward, () => {
    for at, byte in start.bytes {
      if byte == '8' and added == "7" { continue }
      edited = start.first_bytes(at) + added + start.last_bytes(start.size - at - removed)
      write_file("maps/{name}", "{edited}</svg>\n")
      expect_kept(name)
    }
  })
}

test "a diagram that was copied to the other one's name is kept" with scenarios {
  (from, to) = each(("banks.svg", "electrodes.svg"), ("electrodes.svg", "banks.svg"))
  with_description(ward, () => {
    prepare(:earlier_run)
    write_file("maps/{to}", files_in("maps")[from])
    expect_kept(to)
  })
}
