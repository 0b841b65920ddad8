// What a description lists, and how each electrode's contacts are divided among its cables.
import ./decimals { Places }
import ./layout { Count, Layout }

pub data Equipment {
  banks: List<Bank> = [],
  electrodes: List<Electrode> = [],
  faulty: List<Span> = [],
  groups: List<Group> = [],
  polarity: Polarity? = none,
  decimal_places: Places? = none,
  plugs: Map<Cable, Socket> = Map(),  // Where pin 1 of each fixed cable goes.
  auxes: Map<Socket, Text> = Map(),   // The names of the other signals.
  dead: Set<Socket> = Set(),
}

// Contacts that are averaged together. One that's in several spans counts once.
pub data Group { name: Text, spans: List<Span> }

pub table Polarity      | word: Str {
  average_minus_contact | "average-minus-contact"
  contact_minus_average | "contact-minus-average"
}

pub data Bank { name: Text, sockets: Count }

// `bank` is an index into the equipment's list, and `number` starts at 1.
pub data Socket { bank: Size, number: Int }

// Adjacent sockets of one bank.
pub data Stretch { start: Socket, size: Count }

// The number of its last socket.
pub fn Stretch.last(self) -> Int { @start.number + @size - 1 }

// Its sockets' numbers, as in 5..8.
pub fn Stretch.label(self) -> Text { range_label(@start.number, @last()) }

pub fn Stretch.has(self, socket: Socket) -> Bool {
  @start.bank == socket.bank and @start.number <= socket.number <= @last()
}

// Whether the cable has a pin in `socket` when its pin 1 is in `start`.
pub spec fn Cable.covers(self, start: Socket, socket: Socket) -> Bool {
  socket.bank == start.bank and start.number <= socket.number < start.number + @pins
}

pub spec fn Equipment.is_free(self, socket: Socket) -> Bool {
  not @dead.has(socket)
    and not @auxes.has(socket)
    and every cable, start in @plugs { not cable.covers(start, socket) }
}

// Whether the socket is kept for a fixed cable that's unplugged.
pub spec fn Equipment.is_held(self, socket: Socket) -> Bool {
  any cable, start in @plugs {
    cable.covers(start, socket) and not @plugged_cables().has(cable)
  }
}

// No fixed cable shares a socket with another, or with an aux.
pub spec fn are_apart(plugs: Map<Cable, Socket>, auxes: Map<Socket, Text>) -> Bool {
  every cable, start in plugs {
    (every socket, _ in auxes { not cable.covers(start, socket) })
      and every other, other_start in plugs {
        other == cable or not cable.covers(start, other_start)
      }
  }
}

// What the description keeps a socket for. A `fixed` one is for the cable whose plug line covers
// it, whether or not that cable is plugged in.
pub type Role = free | fixed(Cable) | aux(Text) | dead

// A dead socket is `dead` even if a fixed cable covers it.
pub fn Equipment.role(self, socket: Socket) -> Role {
  claim (result is :free) == @is_free(socket)
  claim (result is :dead) == @dead.has(socket)

  if @dead.has(socket) { return :dead }
  if @auxes.get(socket) is some(name) { return :aux(name) }
  for cable, start in @plugs {
    if cable.sockets_from(start).has(socket) { return :fixed(cable) }
  }

  :free
}

pub fn Equipment.is_all_free(self) -> Bool {
  @plugs.is_empty() and @auxes.is_empty() and @dead.is_empty()
}

pub type Kind = strip | grid

// The pins on each of an electrode's cables. A single size repeats until every contact has a cable.
pub type CableSizes = List<Count> where it.size > 0

pub data Electrode {
  name: Text,
  kind: Kind,
  layout: Layout,
  cable_sizes: CableSizes,
  unplugged: Set<Int> = Set(),  // The numbers of the cables that are left out.
}

// `electrode` is an index into the equipment's list, and `number` starts at 1.
pub data Contact { electrode: Size, number: Int }

// The contacts of one electrode from `first` to `last`.
pub data Span { electrode: Size, first: Int, last: Int }

pub fn Span.has(self, contact: Contact) -> Bool {
  @electrode == contact.electrode and @first <= contact.number <= @last
}

// The claims on montages rest on `Group.has` and `lists_as_faulty`, so those are held to this.
pub spec fn is_listed(contact: Contact, spans: [Span]) -> Bool {
  any span in spans {
    span.electrode == contact.electrode and span.first <= contact.number <= span.last
  }
}

pub fn Group.has(self, contact: Contact) -> Bool {
  claim result == is_listed(contact, @spans)

  @spans.any(span => span.has(contact))
}

// A cable carries the contacts from `first` to `last` on its first pins. Any other pins are spare,
// but still take up sockets. An electrode's cables are numbered from 1.
pub data Cable { electrode: Size, number: Int, pins: Count, first: Int, last: Int }
  where 1 <= first <= last, last - first < pins

// Pins are numbered from 1.
pub fn Cable.contact_on(self, pin: Int) -> Contact? {
  claim never panics
  claim if result is some(contact) { @carries(contact) and contact.number - @first == pin - 1 }

  if not (1 <= pin <= @last - @first + 1) { return none }
  Contact { electrode: @electrode, number: @first + (pin - 1) }
}

pub fn Cable.sockets_from(self, start: Socket) -> Stretch { Stretch { start, size: @pins } }

pub spec fn Cable.carries(self, contact: Contact) -> Bool {
  @electrode == contact.electrode and @first <= contact.number <= @last
}

pub spec fn Equipment.has(self, contact: Contact) -> Bool {
  contact.electrode < @electrodes.size
    and 1 <= contact.number <= @electrodes[contact.electrode].layout.contacts()
}

pub spec fn Equipment.is_connected(self, contact: Contact) -> Bool {
  any cable in @cables() { cable.carries(contact) and @is_plugged(cable) }
}

pub fn Equipment.is_plugged(self, cable: Cable) -> Bool {
  not @electrodes[cable.electrode].unplugged.has(cable.number)
}

// A dead socket also makes a contact faulty, so most code has to ask `Wiring.is_faulty`.
pub fn Equipment.lists_as_faulty(self, contact: Contact) -> Bool {
  claim result == is_listed(contact, @faulty)

  @faulty.any(span => span.has(contact))
}

pub fn Equipment.label(self, contact: Contact) -> Text {
  "{@electrodes[contact.electrode].name}{contact.number}"
}

// Whether this is the label of one of its contacts, in any case.
pub fn Electrode.has_label(self, label: Str) -> Bool {
  name = label.first_bytes(@name.size)
  if not name.equals_no_case_ascii(@name) { return false }
  digits = label.trim_prefix(name)
  not digits.starts_with("0")
    and digits.parse_digits(10) is some(number)
    and number <= @layout.contacts()
}

pub fn Equipment.cable_label(self, cable: Cable) -> Text {
  "{@electrodes[cable.electrode].name}/{cable.number}"
}

// The contacts that a cable carries, as in G1..8.
pub fn Equipment.contacts_label(self, cable: Cable) -> Text {
  "{@electrodes[cable.electrode].name}{range_label(cable.first, cable.last)}"
}

// A dash would make G1-8 look like the name of a bipolar recipe.
pub fn range_label(first: Int, last: Int) -> Text {
  if first == last { "{first}" } else { "{first}..{last}" }
}

fn Electrode.cable_size(self, number: Int) -> Count {
  require number >= 1

  @cable_sizes[(number - 1) % @cable_sizes.size]
}

pub fn Electrode.cable_count(self) -> Int {
  if @cable_sizes is [pins] { @layout.contacts().ceil_div(pins) } else { @cable_sizes.size }
}

// Every electrode's cables, in the order of the description.
pub fn Equipment.cables(self) -> List<Cable> {
  // Each contact is on exactly one cable, and a cable carries nothing else.
  claim every contact: Contact {
    result.count(cable => cable.carries(contact)) == if @has(contact) { 1 } else { 0 }
  }

  claim every cable in result { cable.electrode < @electrodes.size }

  var cables = List<Cable>()
  for index, electrode in @electrodes {
    invariant every contact: Contact {
      cables.count(cable => cable.carries(contact))
        == if @has(contact) and contact.electrode < index { 1 } else { 0 }
    }

    var first = 1, number = 1
    while first <= electrode.layout.contacts() {
      invariant 1 <= number <= first <= electrode.layout.contacts() + 1
      invariant every contact: Contact {
        is_done =
          contact.electrode < index or (contact.electrode == index and contact.number < first)
        cables.count(cable => cable.carries(contact))
          == if @has(contact) and is_done { 1 } else { 0 }
      }

      pins = electrode.cable_size(number)
      last = min(first + pins - 1, electrode.layout.contacts())
      cables.push(Cable { electrode: index, number, pins, first, last })
      first = last + 1
      number += 1
    }
  }

  cables
}

pub fn Equipment.plugged_cables(self) -> List<Cable> {
  claim every contact: Contact {
    result.count(cable => cable.carries(contact)) == if @is_connected(contact) { 1 } else { 0 }
  }

  @cables().filter(cable => @is_plugged(cable))
}

pub fn Equipment.whole_electrode(self, index: Size) -> Span {
  Span { electrode: index, first: 1, last: @electrodes[index].layout.contacts() }
}

pub const common_name = "all"

pub fn Equipment.common_group(self) -> Group {
  claim every contact: Contact { result.has(contact) == @has(contact) }

  Group {
    name: common_name,
    spans: List.filled_by(@electrodes.size, index => @whole_electrode(index)),
  }
}

pub fn Equipment.electrode_groups(self) -> List<Group> {
  claim result.size == @electrodes.size
  claim every index, group in result {
    every contact: Contact {
      group.has(contact) == (@has(contact) and contact.electrode == index)
    }
  }

  List.filled_by(@electrodes.size, index => Group {
    name: @electrodes[index].name,
    spans: [@whole_electrode(index)],
  })
}

// Two contacts that are side by side, the one with the lower number first.
pub data Neighbors { low: Contact, high: Contact }

pub spec fn Equipment.are_neighbors(self, low: Contact, high: Contact) -> Bool {
  low.electrode == high.electrode
    and low.electrode < @electrodes.size
    and low.number < high.number
    and layout.are_neighbors(@electrodes[low.electrode].layout, low.number, high.number)
}

pub fn Equipment.neighbors(self) -> List<Neighbors> {
  claim every pair in result { @are_neighbors(pair.low, pair.high) }
  claim every low: Contact, high: Contact {
    if @are_neighbors(low, high) { result.has(Neighbors { low, high }) }
  }

  claim every i in 0..result.size, j in 0..i { result[i] != result[j] }

  var pairs = List<Neighbors>()
  for index, electrode in @electrodes {
    invariant every low: Contact, high: Contact {
      if @are_neighbors(low, high) and low.electrode < index { pairs.has(Neighbors { low, high }) }
    }

    invariant every pair in pairs { pair.low.electrode < index }

    // This electrode's pairs can't repeat an earlier electrode's.
    invariant every i in 0..pairs.size, j in 0..i { pairs[i] != pairs[j] }

    numbers = electrode.layout.neighbor_pairs()
    pairs.append(numbers.map(pair => Neighbors {
      low: Contact { electrode: index, number: pair.low },
      high: Contact { electrode: index, number: pair.high },
    }))
  }

  pairs
}
