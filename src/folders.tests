// Sets up and reads the folders of the simulated machine that `main.with_description` starts. The
// tests save into `maps`.
import io
import server/scenarios { CommandResult, main_host, run_command, write_file }
import ./main { refusal }

pub type Start = no_folder | empty_folder | earlier_run

// Sets up the folder `maps`. An earlier run differs from `ward`'s in every file.
pub fn prepare(start: Start) {
  write_file("other", "bank Z sockets=4\nstrip T contacts=2")
  match start {
    :no_folder => {}
    :empty_folder =>
      main_host().run_function(() => io.make_folders("maps") catch e { panic("{e}") })
    :earlier_run => { expect run_command("other --out maps").exit_code == 0 }
  }
}

// Each file in a folder, hidden or not, by its name.
pub fn files_in(folder: Str) -> Map<Text, Text> {
  main_host().edit_disk(disk => {
    var found = Map<Text, Text>()
    for path, contents in disk.files {
      if path.strip_prefix("{folder}/") is some(name) { found[name] = contents.utf8_lossy() }
    }

    found
  })
}

// The nine files that a description gives when nothing is in the way.
pub fn files_of(description: Str) -> Map<Text, Text> {
  expect run_command("{description} --out {description}-alone").exit_code == 0
  files = files_in("{description}-alone")
  expect files.size == 9
  files
}

pub fn refusal_for_holding(what: Str, folder: Str = "maps") -> CommandResult {
  refusal(2, "{folder} holds {what}; choose a folder that's only for the output")
}

// Checks that a run refuses `maps` for holding this file, and changes nothing, even with --replace.
pub fn expect_kept(name: Str) {
  earlier = files_in("maps")
  for option in ["", "--replace"] {
    expect run_command("in --out maps {option}") == refusal_for_holding(name)
    expect files_in("maps") == earlier
  }
}
