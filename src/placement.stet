// Decides which socket each cable starts in.
import ./equipment { Cable, Equipment, Socket, Stretch }
import ./fitting
import ./layout { Count }

// Why the cables with no plug line don't fit. The numbers count only those cables and the free
// sockets, which the message has to say unless every socket is free.
pub data Misfit { reason: Reason, is_all_free: Bool }

pub type Reason =
  | too_few_sockets(pins: Int, sockets: Int)
  | cable_too_large(label: Text, pins: Int, largest_stretch: Int)
  | would_split(pins: Int, sockets: Int)

pub fn Misfit.message(self) -> Text {
  if @is_all_free { @reason.about_whole_banks() } else { @reason.about_free_sockets() }
}

fn Reason.about_whole_banks(self) -> Text {
  match self {
    :too_few_sockets(pins, sockets) =>
      "the cables need {pins} sockets, but the banks have only {sockets}"
    :cable_too_large(label, pins, largest) =>
      "cable {label} has {pins} pins, but no bank has more than {largest} sockets"
    :would_split(pins, sockets) => "the cables need {pins} of the {sockets} sockets, but can't all fit unless one is split between banks"
  }
}

fn Reason.about_free_sockets(self) -> Text {
  match self {
    :too_few_sockets(pins, sockets) => "the cables with no plug line need {pins.with_noun("socket", "sockets")}, but the banks have only {sockets} free"
    :cable_too_large(label, pins, largest) => "cable {label} has {pins} pins, but no bank has more than {largest.with_noun("free socket", "free sockets")} in a row"
    :would_split(pins, sockets) => "the cables with no plug line need {pins} of the {sockets} free sockets, but can't all fit unless one is split"
  }
}

// Whether `size` sockets from `start` on are all free.
pub spec fn is_free_from(listed: Equipment, start: Socket, size: Int) -> Bool {
  every socket: Socket {
    if socket.bank == start.bank and start.number <= socket.number < start.number + size {
      listed.is_free(socket)
    }
  }
}

// The socket for pin 1 of each of these cables, and of any other that's fixed.
pub fn place(listed: Equipment, cables: [Cable]) -> Map<Cable, Socket> {
  claim if succeeds {
    every cable, start in listed.plugs { result.get(cable) == start }
  }

  claim if succeeds {
    every cable, start in result {
      listed.plugs.has(cable) or is_free_from(listed, start, cable.pins)
    }
  }

  loose = cables.filter(cable => not listed.plugs.has(cable))
  stretches = free_stretches(listed)
  chosen = fit_or_refuse(listed, loose, stretches.map(stretch => stretch.size))

  // A stretch's cables follow each other from its start, in the order of the description.
  var starts = listed.plugs, used = List.filled(stretches.size, 0)
  for index, cable in loose {
    invariant every count in used { count >= 0 }

    at = chosen[index]
    Stretch { start, size } = stretches[at]
    starts[cable] = Socket { bank: start.bank, number: start.number + used[at] }
    used[at] += cable.pins
    if used[at] > size {
      panic("the fitting gave a stretch more pins than it has sockets")
    }
  }

  starts
}

// Each is as long as it can be, and they're in the order of their channels.
fn free_stretches(listed: Equipment) -> List<Stretch> {
  claim every stretch in result { is_free_from(listed, stretch.start, stretch.size) }

  var stretches = List<Stretch>()
  for index, bank in listed.banks {
    var first = 1
    for number in 1..bank.sockets + 2 {
      if number <= bank.sockets and listed.role(Socket { bank: index, number }) is :free {
        continue
      }

      if first < number {
        stretches.push(Stretch {
          start: Socket { bank: index, number: first },
          size: number - first,
        })
      }

      first = number + 1
    }
  }

  stretches
}

// The index of each cable's stretch.
fn fit_or_refuse(listed: Equipment, cables: [Cable], sizes: [Count]) -> List<Size> {
  is_all_free = listed.is_all_free()
  pins = cables.sum(cable => cable.pins)
  sockets = sizes.sum()
  if pins > sockets {
    fail Misfit { reason: :too_few_sockets(pins, sockets), is_all_free }
  }

  if sizes.max() is some(largest)
      and cables.first_where(cable => cable.pins > largest) is some(cable) {
    label = listed.cable_label(cable)
    fail Misfit { reason: :cable_too_large(label, cable.pins, largest), is_all_free }
  }

  // Changing this choice would move cables that are already plugged in, as `Order` explains.
  order: fitting.Order = if is_all_free { :largest_cable } else { :smallest_stretch }
  fitting.choose_stretches(cables.map(cable => cable.pins), sizes, order)
    else fail Misfit { reason: :would_split(pins, sockets), is_all_free }
}
