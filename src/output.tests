// Saving into a folder, with the real main on a simulated machine.
import file_details
import sim
import tasks
import unix
import server/scenarios {
  CommandResult, check_concurrent, main_host, power_loss, read_file, run_command, write_file,
}
import ./folders { Start, expect_kept, files_in, files_of, prepare, refusal_for_holding }
import ./main { refusal, ward, with_description }

// Which folders are taken, and which are refused.

test "saves the files, and replaces them only when asked" with scenarios {
  with_description(ward, () => {
    first = run_command("in --out maps")
    expect first.exit_code == 0 and read_file("maps/plug-chart.txt") == first.stdout
    write_file("in", "{ward}\nfaulty G1")
    expect run_command("in --out maps")
      == refusal(2, "maps has an earlier run's files; use --replace to replace them")
    expect read_file("maps/plug-chart.txt") == first.stdout
    expect run_command("in --out maps --replace").exit_code == 0
    expect read_file("maps/channels.csv") is some(table) and table.contains("1,G1,faulty")
  })
}

test "a refused description leaves the earlier files as they were" with scenarios {
  with_description(ward, () => {
    first = run_command("in --out maps")
    write_file("in", "{ward}\nfaulty G7")
    expect run_command("in --out maps --replace").exit_code == 1
    expect read_file("maps/plug-chart.txt") == first.stdout
  })
}

test "a folder that holds someone's own file or folder is refused" with scenarios {
  with_description(ward, () => {
    path = each("night1.edf", "channels.csv/notes")
    write_file("maps/{path}", "recording")
    expect_kept(path.cut('/').0)
  })
}

test "a folder that holds the description is refused, even if it's ." with scenarios {
  with_description(ward, () => {
    write_file("own/plug-chart.txt", ward)
    (description, folder) = each(("own/plug-chart.txt", "own"), ("in", "."))
    expect run_command("{description} --out {folder} --replace")
      == refusal_for_holding("the description", folder)
  })
}

test "a plain file isn't replaced by a folder" with scenarios {
  with_description(ward, () => {
    write_file("plain", "text")
    expect run_command("in --out plain --replace") == refusal(2, "plain isn't a folder")
    expect read_file("plain") == "text"
  })
}

const other_draft = "maps/.chanmap-draft-7-channels.csv"

test "some of a run's files can be replaced, and its drafts need no --replace" with scenarios {
  with_description("bank A sockets=4\nstrip S contacts=4\n", () => {
    (path, contents, option) = each(
      ("maps/weights-bipolar.csv", "recipe,divisor,T1,T2\nT1-T2,1,1,-1\n", "--replace"),
      (other_draft, "chan", ""),
    )
    write_file(path, contents)
    chart =
      "Bank  Sockets  Channels  Cable  Contacts  Notes\nA     1..4     1..4      S/1    S1..4\n"
    expect run_command("in --out maps {option}") == CommandResult { stdout: chart }
    expect files_in("maps") == files_of("in")
  })
}

test "a name that's only like a draft's is refused, and then nothing changes" with scenarios {
  with_description(ward, () => {
    prepare(:earlier_run)
    write_file(other_draft, "chan")
    path = each(
      "notes.txt",
      ".chanmap-draft-",
      ".chanmap-draft-channels.csv",
      ".chanmap-draft-7-notes.txt",
      ".chanmap-draft-07-banks.svg",
      ".chanmap-draft-7-banks.svg.bak",
      ".chanmap-draft-7-banks.svg/notes.txt",
    )
    write_file("maps/{path}", "Check S2 again.\n")
    expect_kept(path.cut('/').0)
  })
}

fn details(path: Path) -> unix.Metadata {
  found =
    main_host().run_function(() => file_details.metadata(path, false) catch e { panic("{e}") })
  found else panic("there's no such file")
}

fn rights(found: unix.Metadata) -> (Int, Int, Int) { (found.user, found.group, found.mode) }

test "a folder stays the same folder, and the files are like any new one there" with scenarios {
  with_description(ward, () => {
    prepare(each(:empty_folder, :earlier_run))
    (mode, umask) = (each(0o700, 0o775, 0o2770, 0o3775), each(0o002, 0o027, 0o077))
    main_host().edit_disk(disk => { disk.default_umask = umask })
    main_host().run_function(() => {
      file_details.chown("maps", each(0, 1000), 50) catch e { panic("{e}") }
      file_details.chmod("maps", mode) catch e { panic("{e}") }
    })

    folder = details("maps")
    outcome = run_command("in --out {each("maps", "maps/")} {each("", "--replace")}")
    expect details("maps").is_same_file(folder) and rights(details("maps")) == rights(folder)
    if outcome.stderr.contains("use --replace") { return }
    expect outcome.exit_code == 0
    main_host().run_function(() => io.save("maps/any", "") catch e { panic("{e}") })
    for file in File.all {
      expect rights(details("maps/{file.file_name}")) == rights(details("maps/any"))
    }
  })
}

// Files that arrive during a run.

// More file operations than any run here makes.
const past_the_end = 260

// How late in a run someone may meddle.
type Until = last_draft | end

// Runs the command once for each of its file operations, and calls `meddle` just before that one.
// Returns none if it was too late for that.
fn run_interrupted(command: Str, until: Until, meddle: concurrent fn()) -> CommandResult? {
  old_last_file = read_file("maps/banks.svg")
  operation = each(1..=past_the_end)
  (outcome, has_meddled) = sim.pause_at_file_operation(
    operation,
    1m,
    () => run_command(command),
    _ => {
      is_in_time = until is :end or not has_reached_last_draft(old_last_file)
      if is_in_time { meddle() }
      is_in_time
    },
  )

  if operation == past_the_end { expect has_meddled is none }  // So no operation was left out.
  if has_meddled == true { outcome } else { none }
}

// Whether a run has begun its last draft, which is of banks.svg, or has already put that in place.
fn has_reached_last_draft(old_last_file: Text?) -> Bool {
  files = files_in("maps")
  files.any((name, _) => name.starts_with(".chanmap-draft-") and name.ends_with("-banks.svg"))
    or (files.get("banks.svg") is some(text) and old_last_file != text)
}

test "files and folders of other names are kept, whenever they arrive" with scenarios {
  with_description(ward, () => {
    prepare(each(Start.all))

    // One file also comes alone, since any of the others might be what stops the run.
    all = ["night1.edf", ".hidden", "channels.csv.bak", "old/channels.csv"]
    names = all[..each(1, all.size)]
    outcome = run_interrupted("in --out maps {each("", "--replace")}", :end, () => {
      for name in names { write_file("maps/{name}", name) }
    }) else return

    expect outcome.exit_code is 0 | 2
    for name in names { expect read_file("maps/{name}") == name }
  })
}

test "a file that arrives while the tables are being written isn't lost" with scenarios {
  with_description(ward, () => {
    first = run_command("in --out maps")
    write_file("in", "{ward}\nfaulty G1")
    outcome = run_interrupted("in --out maps --replace", :last_draft, () => {
      write_file("maps/night1.edf", "recording")
    }) else return

    expect outcome == refusal_for_holding("night1.edf")
    expect read_file("maps/night1.edf") == "recording"
    expect read_file("maps/plug-chart.txt") == first.stdout
  })
}

test "someone's own channels.csv is kept, whenever it arrives in a first run" with scenarios {
  with_description(ward, () => {
    _ = run_interrupted(
      "in --out maps {each("", "--replace")}",
      :end,
      () => write_file("maps/channels.csv", "name,impedance\n"),
    ) else return
    expect read_file("maps/channels.csv") == "name,impedance\n"
  })
}

// If it stayed, its run could put it in place among this one's files.
test "a draft that another machine adds while the tables are written is removed" with scenarios {
  with_description(ward, () => {
    outcome = run_interrupted("in --out maps", :last_draft, () => write_file(other_draft, "chan"))
      else return
    expect outcome.exit_code == 0 and files_in("maps") == files_of("in")
  })
}

// Runs that fail.

// Whether the files under the nine names in `maps` are whole, and all from just one of these runs.
fn is_from_one_run(runs: [Map<Text, Text>]) -> Bool {
  found = files_in("maps")
  runs.any(run => run.all((name, text) => not found.has(name) or found[name] == text))
}

test "whatever fails, no file is mixed or half written, and --replace mends it" with scenarios {
  with_description(ward, () => {
    prepare(each(Start.all))
    (earlier, wanted) = (files_of("other"), files_of("in"))
    outcome = simulate(() => run_command("in --out maps --replace"))
    expect is_from_one_run([earlier, wanted])
    if outcome.exit_code != 0 { expect run_command("in --out maps --replace").exit_code == 0 }
    expect files_in("maps") == wanted
    power_loss()
    expect files_in("maps") == wanted
  })
}

test "a disk that fills up as the drafts are written leaves just the old files" with scenarios {
  with_description(ward, () => {
    prepare(:earlier_run)
    earlier = files_in("maps")
    needed = files_of("in").values().sum(text => text.size)
    room = (needed - 1) * each(0..=50) / 50
    main_host().edit_disk(disk => { disk.free_bytes = room })
    expect run_command("in --out maps --replace")
      == refusal(2, "maps couldn't be saved: the disk is full")
    expect files_in("maps") == earlier
  })
}

// Several runs at once.

test "two runs at once act as if one ran after the other" with scenarios {
  with_description(ward, () => {
    write_file("other", "{ward}\nunplugged G/1")
    check_concurrent("in --out maps --replace", "other --out maps --replace", busy: ["busy"])
  })
}

test "without --replace, the second of two runs at once is refused" with scenarios {
  with_description(ward, () => {
    prepare(each(:no_folder, :empty_folder))
    check_concurrent("in --out maps", "other --out maps")
  })
}

test "runs at once never mix their files, even if no lock keeps them apart" with scenarios {
  with_description(ward, () => {
    prepare(each(:no_folder, :earlier_run))
    write_file("third", "bank Y sockets=5\nstrip U contacts=3")
    descriptions = ["in", "other", "third"]
    runs = descriptions.map(name => files_of(name))
    has_locks = each(true, false)
    main_host().edit_disk(disk => { disk.has_flock = has_locks })
    codes = simulate(only: [:slow], () => tasks.map_index(3, index => {
      code = run_command("{descriptions[index]} --out maps --replace").exit_code
      expect is_from_one_run(runs)
      code
    }))

    expect codes.all(code => code is 0 | 2)
    if has_locks { expect codes == [0, 0, 0] and runs.has(files_in("maps")) }
  })
}

test "with no locks, a run that's overtaken adds nothing to the other's files" with scenarios {
  with_description(ward, () => {
    prepare(each(:no_folder, :earlier_run))
    main_host().edit_disk(disk => { disk.has_flock = false })
    runs = [files_of("in"), files_of("other")]
    outcome = run_interrupted("in --out maps --replace", :end, () => {
      expect run_command("other --out maps --replace").exit_code == 0
      expect files_in("maps") == runs[1]
    }) else return

    expect is_from_one_run(runs)
    expect outcome.exit_code == 2 or runs.has(files_in("maps"))
  })
}
