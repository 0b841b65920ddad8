// Puts a random description through both the program and the plain model in model.tests, so that a
// test can compare a file with what it should say.
import csv
import ./model { Seat, Ward }
import ./placement { Misfit }
import ./run_files { contents }
import ./wiring { Wiring, wire }

pub data ChannelRow { channel: Int, label: Text, cable: Text? }

ChannelRow is csv.Csv

// A random description, as the model and the program each understand it.
pub data Trial { ward: Ward, wired: Wiring, channels: List<ChannelRow>, seats: List<Seat> }

// Returns none if the cables are refused, as they must be exactly when there's no fit. The model
// takes only the loose cables' places from the program, and from the table that the user gets.
pub fn trial(seed: u64) -> Trial? {
  ward = model.random_ward(seed)
  wired = wire(ward.text) catch Misfit(_) {
    expect not ward.can_fit()
    return none
  }

  channels = csv.decode<ChannelRow>(contents(wired, "channels.csv"), ',')
  starts = ward.loose().map(cable => {
    row = channels.first_where(each => each.cable == cable.name) else panic("a cable is missing")
    row.channel
  })

  seats = ward.seats(starts)
  Trial { ward, wired, channels, seats }
}
