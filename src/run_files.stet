// The nine files that a run saves, and what each one holds.
import io
import ./bank_diagram
import ./electrode_diagram
import ./montage
import ./plug_chart
import ./tables
import ./wiring { Wiring }

pub table File      | file_name: Str {
  plug_chart        | "plug-chart.txt"
  channels          | "channels.csv"
  neighbors         | "neighbors.csv"
  bipolar           | "weights-bipolar.csv"
  common_average    | "weights-common-average.csv"
  electrode_average | "weights-electrode-average.csv"
  group_average     | "weights-group-average.csv"
  electrodes        | "electrodes.svg"
  banks             | "banks.svg"
}

pub fn File.named(name: Str) -> File? { File.all.first_where(file => file.file_name == name) }

pub fn write(wired: Wiring, file: File, add: fn([u8]) fails io.Error) {
  listed = wired.equipment
  match file {
    :plug_chart => add(plug_chart.text(wired))
    :channels => add(tables.channels(wired))
    :neighbors => add(tables.neighbors(wired))
    :bipolar => tables.write_weights(wired, montage.bipolar(wired), add)
    :common_average =>
      tables.write_weights(wired, montage.averages(wired, [listed.common_group()]), add)
    :electrode_average =>
      tables.write_weights(wired, montage.averages(wired, listed.electrode_groups()), add)
    :group_average => tables.write_weights(wired, montage.averages(wired, listed.groups), add)
    :electrodes => add(electrode_diagram.svg(wired))
    :banks => add(bank_diagram.svg(wired))
  }
}
