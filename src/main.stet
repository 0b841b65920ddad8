// chanmap DESCRIPTION [--out FOLDER [--replace] | --freeze]
//
// Reads a description of electrodes and amplifier banks, prints the plug chart, and saves the
// channel files.
import cli
import error
import io
import system
import ./description
import ./freeze
import ./montage
import ./output
import ./plug_chart
import ./wiring

// Only `output.save` changes any file.
claim never uses files except [io.read_text, output.save]

// Fits electrode cables to amplifier sockets, and prints the plug chart.
data Options {
  description: cli.File,
  out: cli.File?,  // also save the chart, tables and diagrams in this folder
  replace: Bool,   // replace an earlier run's files in that folder
  freeze: Bool,    // in place of the chart, print plug lines that fix each cable where it is
}
  where not replace or out is not none, "--replace needs --out",
    not freeze or out is none, "--freeze can't be used with --out"

Options is cli.Cli { description as "DESCRIPTION", out as "-o --out FOLDER" }

// Why a run stopped, with the message for the user.
type Failure = bad_description(Text) | bad_file(Text)

fn read_wiring(file: cli.File) -> wiring.Wiring {
  text = io.read_text(file.path()) catch e { fail Failure.bad_file(e.unquoted()) }
  listed = description.parse(text) catch mistake {
    line = if mistake.line is some(number) { ":{number}" } else { "" }
    fail Failure.bad_description("{file.text()}{line}: {mistake.message}")
  }

  wiring.connect(listed) catch misfit {
    fail Failure.bad_description("{file.text()}: {misfit.message()}")
  }
}

fn save(wired: wiring.Wiring, folder: cli.File, options: Options) {
  name = folder.text()
  output.save(wired, folder.path(), options.description.path(), options.replace) catch e {
    fail Failure.bad_file(match e {
      output.Occupied(reason) => reason.message(name)
      io.Error(reason) => reason.unquoted()
      error.Error(reason) => "{name} couldn't be saved: {reason.text()}"
    })
  }
}

fn warn_of_missing_averages(wired: wiring.Wiring) {
  for group in wired.equipment.electrode_groups() + wired.equipment.groups {
    if montage.is_too_small(wired, group) {
      io.print_error(
        "chanmap: warning: {group.name} has no average, as it has fewer than two working contacts"
      )
    }
  }
}

fn run(options: Options) {
  wired = read_wiring(options.description)
  warn_of_missing_averages(wired)
  if options.out is some(folder) { save(wired, folder, options) }
  (what, text) = if options.freeze {
    ("list of plug lines", freeze.plug_lines(wired))
  } else {
    ("chart", plug_chart.text(wired))
  }

  io.write_stdout(text) catch e {
    fail Failure.bad_file("the {what} wasn't printed in full: {e.unquoted()}")
  }
}

fn report(exit_code: u8, message: Str) -> u8 {
  io.report(exit_code, "chanmap: {system.unquoted_line(message)}")
}

fn main() -> u8 {
  options = cli.read<Options>("chanmap") catch e { return cli.report(e) }
  run(options) catch failure {
    return match failure {
      :bad_description(message) => report(1, message)
      :bad_file(message) => report(2, message)
    }
  }

  0
}
