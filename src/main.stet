// chanmap DESCRIPTION
//
// Reads a description of electrodes and amplifier banks, and prints the plug chart.
import cli
import io
import system
import ./description
import ./plug_chart
import ./wiring

// Fits electrode cables to amplifier sockets, and prints the plug chart.
data Options { description: cli.File }

Options is cli.Cli { description as "DESCRIPTION" }

// Why a run stopped, with the message for the user.
type Failure = bad_description(Text) | bad_file(Text)

fn read_wiring(file: cli.File) -> wiring.Wiring {
  text = io.read_text(file.path()) catch e { fail Failure.bad_file(e.unquoted()) }
  listed = description.parse(text) catch mistake {
    line = if mistake.line is some(number) { ":{number}" } else { "" }
    fail Failure.bad_description("{file.text()}{line}: {mistake.message}")
  }

  wiring.connect(listed) catch misfit {
    fail Failure.bad_description("{file.text()}: {misfit.message()}")
  }
}

fn run(options: Options) {
  wired = read_wiring(options.description)
  io.write_stdout(plug_chart.text(wired)) catch e {
    fail Failure.bad_file("the chart wasn't printed in full: {e.unquoted()}")
  }
}

fn report(exit_code: u8, message: Str) -> u8 {
  io.report(exit_code, "chanmap: {system.unquoted_line(message)}")
}

fn main() -> u8 {
  options = cli.read<Options>("chanmap") catch e { return cli.report(e) }
  run(options) catch failure {
    return match failure {
      :bad_description(message) => report(1, message)
      :bad_file(message) => report(2, message)
    }
  }

  0
}
