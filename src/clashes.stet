// Which lines can't have the same socket. A socket goes to at most one plug or aux line. A dead one
// can't have an aux, though it may have a fixed cable's pin.
import ./equipment { Equipment, Socket, Stretch }
import ./syntax { Problem, problem }

// Refuses sockets that an earlier line gave to a fixed cable or an aux.
pub fn check_unshared(listed: Equipment, name: Str, wanted: Stretch) {
  claim if succeeds {
    every cable, start in listed.plugs {
      not wanted.has(start) and not cable.covers(start, wanted.start)
    }
  }

  claim if succeeds {
    every socket, _ in listed.auxes { not wanted.has(socket) }
  }

  for cable, start in listed.plugs {
    // If two stretches overlap, they do so where the later one starts.
    socket = Socket { bank: start.bank, number: max(start.number, wanted.start.number) }
    if wanted.has(socket) and cable.sockets_from(start).has(socket) {
      fail sharing(listed, name, listed.cable_label(cable), socket)
    }
  }

  for socket, other in listed.auxes {
    if wanted.has(socket) { fail sharing(listed, name, other, socket) }
  }
}

pub fn check_not_dead(listed: Equipment, aux: Str, socket: Socket) {
  if listed.dead.has(socket) { fail dead_aux(listed, aux, socket) }
}

pub fn check_no_aux(listed: Equipment, dead: Socket) {
  if listed.auxes.get(dead) is some(name) { fail dead_aux(listed, name, dead) }
}

fn sharing(listed: Equipment, name: Str, other: Str, socket: Socket) -> Problem {
  problem("{name} and {other} can't share {socket_label(listed, socket)}")
}

fn dead_aux(listed: Equipment, name: Str, socket: Socket) -> Problem {
  problem("{name} can't be in {socket_label(listed, socket)}, which is dead")
}

fn socket_label(listed: Equipment, socket: Socket) -> Text {
  "socket {socket.number} of bank {listed.banks[socket.bank].name}"
}
