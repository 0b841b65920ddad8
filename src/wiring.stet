// Plugs the cables into the banks, which gives each contact its channel.
import ./equipment { Bank, Cable, Contact, Equipment, Role, Socket, Stretch }
import ./placement

// One pin of a cable. `cable` is an index into the wiring's list, and a spare pin has no contact.
pub data Lead { cable: Size, pin: Int, contact: Contact? }

// One socket of the amplifier. Its role is private, since that alone doesn't say what's in the
// socket, and `occupant` does.
pub type Channel { pub readonly socket: Socket, pub readonly lead: Lead?, role: Role }

pub fn Channel.contact(self) -> Contact? { (try @lead).contact }

// What's in a socket, as the chart, the tables and the diagrams all show it.
pub type Occupant =
  | cable(Size)  // A pin of the cable at this index in the wiring's list, even in a dead socket.
  | held(Cable)  // Nothing, as the socket is kept for this fixed cable, which is unplugged.
  | aux(Text)
  | dead
  | empty

pub fn Channel.occupant(self) -> Occupant {
  if @lead is some(lead) { return :cable(lead.cable) }
  match @role {
    :fixed(cable) => :held(cable)
    :aux(name) => :aux(name)
    :dead => :dead
    :free => :empty
  }
}

// `channels` has every socket, bank after bank. A user sees a channel's index plus one.
pub type Wiring {
  pub readonly equipment: Equipment,
  pub readonly cables: List<Cable>,
  pub readonly channels: List<Channel>,
  indexes: Map<Contact, Size>,
}
  // Each connected contact has exactly one channel, and no other contact has any.
  claim every contact: Contact {
    @channels.count(channel => channel.contact() == contact)
      == if @equipment.is_connected(contact) { 1 } else { 0 }
  }
  claim @cables == @equipment.plugged_cables()
  // A cable is never split: its pins are in one bank, in order, with no gaps between them.
  claim keeps_cables_whole(@channels)
  claim every channel in @channels { channel.is_true_to(@cables) }
  // Every socket has exactly one channel, whether or not it's used, and there are no others. A
  // channel's number is its socket's plus all the sockets of the banks before it.
  claim @channels.size == sockets_in(@equipment.banks)
  claim has_every_socket(@channels, @equipment.banks)
  // Every pin of every cable has a socket, even a spare one.
  claim every index, cable in @cables { has_every_pin(@channels, index, cable) }
  claim is_index_of(@indexes, @channels)
  // A fixed cable is exactly where its line says, and any other has only free sockets.
  claim every channel in @channels { channel.is_allowed(@equipment, @cables) }
  claim equipment.are_apart(@equipment.plugs, @equipment.auxes)
  claim every channel in @channels { channel.knows_if_dead(@equipment) }

spec fn Channel.is_allowed(self, listed: Equipment, cables: [Cable]) -> Bool {
  lead = @lead else return true
  cable = cables.get(lead.cable) else return false
  start = listed.plugs.get(cable) else return listed.is_free(@socket)
  @socket.bank == start.bank and @socket.number == start.number + lead.pin - 1
}

spec fn Channel.knows_if_dead(self, listed: Equipment) -> Bool {
  (@role is :dead) == listed.dead.has(@socket)
}

spec fn sockets_in(banks: [Bank]) -> Int { banks.sum(bank => bank.sockets) }

spec fn has_every_socket(channels: [Channel], banks: [Bank]) -> Bool {
  every bank in 0..banks.size, number in 1..=banks[bank].sockets {
    channels.get(sockets_in(banks[..bank]) + number - 1) is some(channel)
      and channel.socket == Socket { bank, number }
  }
}

spec fn has_every_pin(channels: [Channel], index: Int, cable: Cable) -> Bool {
  every pin in 1..=cable.pins {
    any channel in channels {
      channel.lead is some(lead) and lead.cable == index and lead.pin == pin
    }
  }
}

spec fn is_index_of(indexes: Map<Contact, Size>, channels: [Channel]) -> Bool {
  (every contact, index in indexes {
    index < channels.size and channels[index].contact() == contact
  })
    and every channel in channels {
      if channel.contact() is some(contact) { indexes.has(contact) }
    }
}

spec fn keeps_cables_whole(channels: [Channel]) -> Bool {
  every a in channels, b in channels {
    if a.lead is some(x) and b.lead is some(y) and x.cable == y.cable {
      a.socket.bank == b.socket.bank and a.socket.number - b.socket.number == x.pin - y.pin
    }
  }
}

// A channel's contact is the one that its cable carries on that pin.
spec fn Channel.is_true_to(self, cables: [Cable]) -> Bool {
  if @lead is some(lead) {
    lead.cable < cables.size
      and 1 <= lead.pin <= cables[lead.cable].pins
      and lead.contact == cables[lead.cable].contact_on(lead.pin)
  } else {
    true
  }
}

pub fn connect(take listed: Equipment) -> Wiring {
  proved require equipment.are_apart(listed.plugs, listed.auxes)
  claim if succeeds { identical(result.equipment, old listed) }

  cables = listed.plugged_cables()
  starts = placement.place(listed, cables)
  var channels = empty_channels(listed)
  for index, cable in cables {
    invariant every contact: Contact {
      channels_of(channels, contact) == cables[..index].count(each => each.carries(contact))
    }

    invariant every channel in channels {
      channel.is_true_to(cables) and channel.follows(cables, starts)
    }

    invariant every at in 0..index { has_every_pin(channels, at, cables[at]) }

    plug_in(edit channels, listed.banks, cable, index, starts[cable])
  }

  indexes = index_contacts(channels)
  Wiring { equipment: listed, cables, channels, indexes }
}

spec fn channels_of(channels: [Channel], contact: Contact) -> Int {
  channels.count(channel => channel.contact() == contact)
}

// The two differ only in what's plugged in.
spec fn has_same_sockets(channels: [Channel], others: [Channel]) -> Bool {
  channels.size == others.size and every at, channel in channels {
    channel.socket == others[at].socket and channel.role == others[at].role
  }
}

// The channel's pin is as far from its cable's start as it should be.
spec fn Channel.follows(self, cables: [Cable], starts: Map<Cable, Socket>) -> Bool {
  lead = @lead else return true
  cable = cables.get(lead.cable) else return false
  starts.get(cable) is some(start)
    and @socket.bank == start.bank
    and @socket.number == start.number + lead.pin - 1
}

fn index_contacts(channels: [Channel]) -> Map<Contact, Size> {
  claim is_index_of(result, channels)

  var indexes = Map<Contact, Size>()
  for index, channel in channels {
    if channel.contact() is some(contact) { indexes[contact] = index }
  }

  indexes
}

fn empty_channels(listed: Equipment) -> List<Channel> {
  claim every channel in result { channel.lead is none and channel.knows_if_dead(listed) }

  claim result.size == sockets_in(listed.banks) and has_every_socket(result, listed.banks)

  var channels = List<Channel>()
  for index, bank in listed.banks {
    channels.append(List.filled_by(bank.sockets, at => {
      socket = Socket { bank: index, number: at + 1 }
      Channel { socket, role: listed.role(socket), lead: none }
    }))
  }

  channels
}

// Puts pin 1 in the socket `start`. `index` is the cable's, in the wiring's list.
fn plug_in(edit channels: List<Channel>, banks: [Bank], cable: Cable, index: Size, start: Socket) {
  claim has_same_sockets(channels, old channels) and has_every_pin(channels, index, cable)
  claim every contact: Contact {
    channels_of(channels, contact)
      == channels_of(old channels, contact) + if cable.carries(contact) { 1 } else { 0 }
  }

  claim every at, channel in channels {
    channel.lead == (old channels)[at].lead
      or ((old channels)[at].lead is none and channel.has_pin_of(cable, index, start))
  }

  first = banks[..start.bank].sum(bank => bank.sockets) + start.number - 1
  for pin in 1..cable.pins + 1 {
    invariant every contact: Contact {
      channels_of(channels, contact)
        == channels_of(old channels, contact)
          + if cable.carries(contact) and contact.number < cable.first + pin - 1 { 1 } else { 0 }
    }

    edit channel = channels[first + pin - 1]
    if channel.socket.bank != start.bank or channel.socket.number != start.number + pin - 1 {
      panic("a cable was placed outside its bank")
    }

    if channel.lead is not none { panic("two pins were placed in one socket") }
    channel.lead = Lead { cable: index, pin, contact: cable.contact_on(pin) }
  }
}

spec fn Channel.has_pin_of(self, cable: Cable, index: Int, start: Socket) -> Bool {
  @lead is some(lead)
    and lead.cable == index
    and 1 <= lead.pin <= cable.pins
    and lead.contact == cable.contact_on(lead.pin)
    and @socket.bank == start.bank
    and @socket.number == start.number + lead.pin - 1
}

// Nothing at all is plugged into an aux's socket or a held one, and only a fixed cable into a dead
// one.
pub proof fn keeps_sockets_clear(wired: Wiring) {
  claim every channel in wired.channels {
    if channel.lead is some(lead) {
      listed = wired.equipment
      not listed.auxes.has(channel.socket)
        and not listed.is_held(channel.socket)
        and (listed.plugs.has(wired.cables[lead.cable]) or not listed.dead.has(channel.socket))
    }
  }
}

// Returns none if the contact's cable is unplugged.
pub fn Wiring.channel_of(self, contact: Contact) -> Size? {
  claim (result is not none) == @equipment.is_connected(contact)
  claim if result is some(index) {
    index < @channels.size and @channels[index].contact() == contact
  }

  claim every index, channel in @channels {
    if channel.contact() == contact { result == index }
  }

  @indexes.get(contact)
}

pub fn Wiring.is_faulty(self, contact: Contact) -> Bool {
  claim result
    == (equipment.is_listed(contact, @equipment.faulty) or any channel in @channels {
      channel.contact() == contact and @equipment.dead.has(channel.socket)
    })

  @equipment.lists_as_faulty(contact)
    or (@channel_of(contact) is some(index) and @channels[index].role is :dead)
}

pub spec fn Wiring.works(self, contact: Contact) -> Bool {
  @equipment.is_connected(contact) and not @is_faulty(contact)
}

// Returns none if the contact is unplugged or faulty.
pub fn Wiring.good_channel_of(self, contact: Contact) -> Size? {
  if @is_faulty(contact) { none } else { @channel_of(contact) }
}

// Whether the channel has a contact that isn't faulty.
pub spec fn Wiring.is_good(self, index: Size) -> Bool {
  @channels[index].contact() is some(contact) and not @is_faulty(contact)
}

// Adjacent sockets that have the same occupant, such as all of one cable's. `first_channel` is an
// index.
pub data Block { sockets: Stretch, first_channel: Size, occupant: Occupant }

pub fn Block.bank(self) -> Size { @sockets.start.bank }

// Every socket is in one block, and they're in the order of their channels.
pub fn Wiring.blocks(self) -> List<Block> {
  var blocks = List<Block>(), first_channel = 0
  for run in @channels.chunks_by(channel => (channel.socket.bank, channel.occupant())) {
    sockets = Stretch { start: run[0].socket, size: run.size }
    blocks.push(Block { sockets, first_channel, occupant: run[0].occupant() })
    first_channel += run.size
  }

  blocks
}
