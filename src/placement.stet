// Decides which socket each cable starts in.
import ./equipment { Cable, Equipment, Socket, Stretch }
import ./fitting
import ./layout { Count }

pub type Misfit =
  | too_few_sockets(pins: Int, sockets: Int)
  | cable_too_large(label: Text, pins: Int, largest_bank: Int)
  | would_split(pins: Int, sockets: Int)

pub fn Misfit.message(self) -> Text {
  match self {
    :too_few_sockets(pins, sockets) =>
      "the cables need {pins} sockets, but the banks have only {sockets}"
    :cable_too_large(label, pins, largest) =>
      "cable {label} has {pins} pins, but no bank has more than {largest} sockets"
    :would_split(pins, sockets) => "the cables need {pins} of the {sockets} sockets, but can't all fit unless one is split between banks"
  }
}

// The socket for pin 1 of each cable.
pub fn place(listed: Equipment, cables: [Cable]) -> Map<Cable, Socket> {
  stretches = free_stretches(listed)
  chosen = choose_stretches(listed, cables, stretches.map(stretch => stretch.size))

  // A stretch's cables follow each other from its start, in the order of the description.
  var starts = Map<Cable, Socket>(), used = List.filled(stretches.size, 0)
  for index, cable in cables {
    at = chosen[index]
    Stretch { start, size } = stretches[at]
    starts[cable] = Socket { bank: start.bank, number: start.number + used[at] }
    used[at] += cable.pins
    if used[at] > size {
      panic("the fitting gave a stretch more pins than it has sockets")
    }
  }

  starts
}

fn free_stretches(listed: Equipment) -> List<Stretch> {
  List.filled_by(listed.banks.size, bank => Stretch {
    start: Socket { bank, number: 1 },
    size: listed.banks[bank].sockets,
  })
}

// The index of each cable's stretch. To the fitting, each stretch is a bank of its own.
fn choose_stretches(listed: Equipment, cables: [Cable], sizes: [Count]) -> List<Size> {
  pins = cables.sum(cable => cable.pins)
  sockets = sizes.sum()
  if pins > sockets { fail Misfit.too_few_sockets(pins, sockets) }
  if sizes.max() is some(largest)
      and cables.first_where(cable => cable.pins > largest) is some(cable) {
    fail Misfit.cable_too_large(listed.cable_label(cable), cable.pins, largest)
  }

  fitting.choose_banks(cables.map(cable => cable.pins), sizes)
    else fail Misfit.would_split(pins, sockets)
}
