// Saves a run's files as one folder, which appears whole or not at all. Weights that were read
// with another run's channel table would silently mix the wrong contacts.
import error
import file_trees
import io
import system
import ./bank_diagram
import ./electrode_diagram
import ./montage
import ./plug_chart
import ./tables
import ./wiring { Wiring }

// `opening` is how the file always begins, with each run of spaces as one.
pub table File      | file_name: Str                  | opening: Str {
  plug_chart        | "plug-chart.txt"                | "Bank Sockets Channels Cable Contacts Notes"
  channels          | "channels.csv"                  | "channel,label,status,bank,socket,"
  neighbors         | "neighbors.csv"                 | "first,second,first_channel,"
  bipolar           | "weights-bipolar.csv"           | "recipe,divisor,"
  common_average    | "weights-common-average.csv"    | "recipe,divisor,"
  electrode_average | "weights-electrode-average.csv" | "recipe,divisor,"
  group_average     | "weights-group-average.csv"     | "recipe,divisor,"
  electrodes        | "electrodes.svg"                | "<svg xmlns='http://www.w3.org/2000/svg'"
  banks             | "banks.svg"                     | "<svg xmlns='http://www.w3.org/2000/svg'"
}

// Why the folder that's already there can't be used.
pub type Occupied = not_a_folder | has_earlier_run | has_other_file(Text)

pub fn save(wired: Wiring, folder: Path, may_replace: Bool) {
  // Files are written in just one way: as a whole folder, where nothing was found in the way, and
  // over an old one only if that was asked for.
  claim never uses files except [
    io.stat,
    io.list,
    io.open,
    io.File.read_at,
    file_trees.save_tree_with,
    file_trees.TreeWriter.add_file,
  ]
  claim before file_trees.save_tree_with(target, chosen, _) {
    chosen.replace_target == may_replace and obstacle(target, may_replace) returned none
  }

  if obstacle(folder, may_replace) is some(reason) { fail reason }
  options = system.TreeOptions {
    max_total_bytes: Size.largest(),
    mode: 0o666,
    allow_empty_target: true,
    replace_target: may_replace,
  }

  file_trees.save_tree_with(folder, options, tree => {
    for file in File.all {
      tree.add_file(file.file_name, fill: add => write(wired, file, add))
    }

    // Large tables take many seconds to write, and someone may have used the folder since.
    if obstacle(folder, may_replace) is some(reason) { fail reason }
  })
}

// Replacing a folder removes all that's in it, so it may hold only the files that a run writes.
fn obstacle(folder: Path, may_replace: Bool) -> Occupied? {
  found = try io.stat(folder)
  if found.kind is not :folder { return :not_a_folder }
  entries = io.list(folder)
  for entry in entries {
    if not is_ours(folder, entry) { return :has_other_file(entry.name) }
  }

  if entries.is_empty() or may_replace { none } else { :has_earlier_run }
}

// A name isn't enough to go by, since staff may well have a channels.csv of their own.
fn is_ours(folder: Path, entry: io.Entry) -> Bool {
  if entry.stat.kind is not :file { return false }
  file = File.all.first_where(each => each.file_name == entry.name) else return false
  var start = List.filled(4096, u8(0))
  size = io.open("{folder}/{file.file_name}").read_at(0, edit start)
  start[..size].utf8_lossy().words().list().join(" ").starts_with(file.opening)
}

fn write(wired: Wiring, file: File, add: fn([u8]) fails error.Error) {
  listed = wired.equipment
  match file {
    :plug_chart => add(plug_chart.text(wired))
    :channels => add(tables.channels(wired))
    :neighbors => add(tables.neighbors(wired))
    :bipolar => tables.write_weights(wired, montage.bipolar(wired), add)
    :common_average =>
      tables.write_weights(wired, montage.averages(wired, [listed.common_group()]), add)
    :electrode_average =>
      tables.write_weights(wired, montage.averages(wired, listed.electrode_groups()), add)
    :group_average => tables.write_weights(wired, montage.averages(wired, listed.groups), add)
    :electrodes => add(electrode_diagram.svg(wired))
    :banks => add(bank_diagram.svg(wired))
  }
}
