import ./description
import ./placement { Misfit }

// Every test that needs a wiring makes it from a description, with one of these two.
pub fn wire(text: Str) -> Wiring { connect(description.parse(text)) }

pub fn wire_in_one_bank(lines: Str) -> Wiring { wire("bank A sockets=8\n{lines}") }

// Each channel as a bank, a socket and a contact, with * for a spare pin and - for an empty socket.
fn sockets_of(text: Str) -> Text {
  wired = wire(text)
  var sockets = List<Text>()
  for channel in wired.channels {
    shown = match channel.lead {
      some(Lead { contact: some(contact), .. }) => wired.equipment.label(contact)
      some(_) => "*"
      none => "-"
    }

    sockets.push("{wired.equipment.banks[channel.socket.bank].name}{channel.socket.number}:{shown}")
  }

  sockets.join(" ")
}

test "a cable that doesn't fit in the rest of a bank goes whole into the next" {
  expect sockets_of("bank A sockets=3\nbank B sockets=3\nstrip S contacts=4 cables=2")
    == "A1:S1 A2:S2 A3:- B1:S3 B2:S4 B3:-"
}

test "spare pins take up sockets" {
  expect sockets_of("bank A sockets=4\nstrip S contacts=2 cables=3\nstrip T contacts=1")
    == "A1:S1 A2:S2 A3:* A4:T1"
}

test "says why the cables don't fit" {
  banks = "bank A sockets=8\nbank B sockets=8\n"
  expect sockets_of("{banks}strip S contacts=17 cables=4") fails Misfit {
    reason: :too_few_sockets(20, 16),
    ..,
  }

  expect sockets_of("{banks}strip S contacts=11 cables=2,9") fails Misfit {
    reason: :cable_too_large("S/2", 9, 8),
    ..,
  }

  expect sockets_of("{banks}strip S contacts=15 cables=5") fails Misfit {
    reason: :would_split(15, 16),
    ..,
  }
}

test "a wildly mistyped size is refused at once" {
  expect sockets_of("bank A sockets=8\nstrip S contacts=1 cables=2000000000") fails Misfit {
    reason: :too_few_sockets(2_000_000_000, 8),
    ..,
  }
}

test "an unplugged cable takes no sockets" {
  expect sockets_of("bank A sockets=3\nstrip S contacts=7 cables=2,4,1\nunplugged S/2")
    == "A1:S1 A2:S2 A3:S7"
}

test "a faulty contact keeps its channel, and moves no other" {
  text = "bank A sockets=4\nstrip S contacts=3"
  expect sockets_of("{text}\nfaulty S2") == sockets_of(text)
}

test "a fixed cable's spare pins follow it, and the other cables go around them" {
  text = "bank A sockets=6\nstrip S contacts=2 cables=3\nstrip T contacts=3 cables=2,1"
  expect sockets_of("{text}\nplug S/1 bank=A socket=2") == "A1:T3 A2:S1 A3:S2 A4:* A5:T1 A6:T2"
}

test "a fixed cable that's unplugged holds its sockets, whichever line comes first" {
  text = "bank A sockets=4\nstrip S contacts=4 cables=2"
  plug = "plug S/1 bank=A socket=1"
  expect sockets_of(each("{text}\n{plug}\nunplugged S/1", "{text}\nunplugged S/1\n{plug}"))
    == "A1:- A2:- A3:S3 A4:S4"
}
