// Plugs the cables into the banks, which gives each contact its channel.
import ./equipment { Bank, Cable, Contact, Equipment, Role, Socket }
import ./placement

// One pin of a cable. `cable` is an index into the wiring's list, and a spare pin has no contact.
pub data Lead { cable: Size, pin: Int, contact: Contact? }

// One socket of the amplifier, and what's in it. `bank` is an index, and `socket` starts at 1.
pub data Channel { bank: Size, socket: Int, role: Role, lead: Lead? }

pub fn Channel.contact(self) -> Contact? { (try @lead).contact }

pub spec fn Channel.place(self) -> Socket { Socket { bank: @bank, number: @socket } }

// Why the socket has no pin in it. Returns none if it has one.
pub fn Channel.vacancy(self) -> Role? {
  if @lead is none { @role } else { none }
}

// `channels` has every socket, bank after bank. A user sees a channel's index plus one.
pub type Wiring {
  pub readonly equipment: Equipment,
  pub readonly cables: List<Cable>,
  pub readonly channels: List<Channel>,
  indexes: Map<Contact, Size>,
}
  // Each connected contact has exactly one channel, and no other contact has any.
  claim every contact: Contact {
    @channels.count(channel => channel.contact() == contact)
      == if @equipment.is_connected(contact) { 1 } else { 0 }
  }
  claim @cables == @equipment.plugged_cables()
  // A cable is never split: its pins are in one bank, in order, with no gaps between them.
  claim keeps_cables_whole(@channels)
  claim every channel in @channels { channel.is_true_to(@cables) }
  // Each channel is a socket that exists, and no socket is used twice.
  claim every channel in @channels { channel.is_in(@equipment.banks) }
  claim is_in_socket_order(@channels)
  // Every socket has a channel, whether or not it's used, so a channel's number is its socket's
  // plus all the sockets of the banks before it.
  claim @channels.size == sockets_in(@equipment.banks)
  claim has_every_socket(@channels, @equipment.banks)
  // Every pin of every cable has a socket, even a spare one.
  claim every index, cable in @cables { has_every_pin(@channels, index, cable) }
  claim is_index_of(@indexes, @channels)

spec fn sockets_in(banks: [Bank]) -> Int { banks.sum(bank => bank.sockets) }

spec fn has_every_socket(channels: [Channel], banks: [Bank]) -> Bool {
  every bank in 0..banks.size, socket in 1..=banks[bank].sockets {
    channels.get(sockets_in(banks[..bank]) + socket - 1) is some(channel)
      and channel.bank == bank
      and channel.socket == socket
  }
}

spec fn has_every_pin(channels: [Channel], index: Int, cable: Cable) -> Bool {
  every pin in 1..=cable.pins {
    any channel in channels {
      channel.lead is some(lead) and lead.cable == index and lead.pin == pin
    }
  }
}

spec fn is_index_of(indexes: Map<Contact, Size>, channels: [Channel]) -> Bool {
  (every contact, index in indexes {
    index < channels.size and channels[index].contact() == contact
  })
    and every channel in channels {
      if channel.contact() is some(contact) { indexes.has(contact) }
    }
}

spec fn keeps_cables_whole(channels: [Channel]) -> Bool {
  every a in channels, b in channels {
    if a.lead is some(x) and b.lead is some(y) and x.cable == y.cable {
      a.bank == b.bank and a.socket - b.socket == x.pin - y.pin
    }
  }
}

// A channel's contact is the one that its cable carries on that pin.
spec fn Channel.is_true_to(self, cables: [Cable]) -> Bool {
  if @lead is some(lead) {
    lead.cable < cables.size
      and 1 <= lead.pin <= cables[lead.cable].pins
      and lead.contact == cables[lead.cable].contact_on(lead.pin)
  } else {
    true
  }
}

spec fn Channel.is_in(self, banks: [Bank]) -> Bool {
  @bank < banks.size and 1 <= @socket <= banks[@bank].sockets
}

spec fn is_in_socket_order(channels: [Channel]) -> Bool {
  every i in 0..channels.size, j in 0..i {
    channels[j].bank < channels[i].bank
      or (channels[j].bank == channels[i].bank and channels[j].socket < channels[i].socket)
  }
}

pub fn connect(take listed: Equipment) -> Wiring {
  claim if succeeds { identical(result.equipment, old listed) }

  cables = listed.plugged_cables()
  starts = placement.place(listed, cables)
  var channels = empty_channels(listed)
  for index, cable in cables {
    plug_in(edit channels, listed.banks, cable, index, starts[cable])
  }

  indexes = index_contacts(channels)
  Wiring { equipment: listed, cables, channels, indexes }
}

fn index_contacts(channels: [Channel]) -> Map<Contact, Size> {
  claim is_index_of(result, channels)

  var indexes = Map<Contact, Size>()
  for index, channel in channels {
    if channel.contact() is some(contact) { indexes[contact] = index }
  }

  indexes
}

fn empty_channels(listed: Equipment) -> List<Channel> {
  var channels = List<Channel>()
  for index, bank in listed.banks {
    channels.append(List.filled_by(bank.sockets, at => Channel {
      bank: index,
      socket: at + 1,
      role: listed.role(Socket { bank: index, number: at + 1 }),
      lead: none,
    }))
  }

  channels
}

// Puts pin 1 in the socket `start`. `index` is the cable's, in the wiring's list.
fn plug_in(edit channels: List<Channel>, banks: [Bank], cable: Cable, index: Size, start: Socket) {
  if start.number < 1 or start.number + cable.pins - 1 > banks[start.bank].sockets {
    panic("a cable was placed outside its bank")
  }

  first = banks[..start.bank].sum(bank => bank.sockets) + start.number - 1
  for pin in 1..cable.pins + 1 {
    edit channel = channels[first + pin - 1]
    if channel.lead is not none { panic("two pins were placed in one socket") }
    channel.lead = Lead { cable: index, pin, contact: cable.contact_on(pin) }
  }
}

// Returns none if the contact's cable is unplugged.
pub fn Wiring.channel_of(self, contact: Contact) -> Size? {
  claim (result is not none) == @equipment.is_connected(contact)
  claim if result is some(index) {
    index < @channels.size and @channels[index].contact() == contact
  }

  @indexes.get(contact)
}

pub fn Wiring.is_faulty(self, contact: Contact) -> Bool {
  claim result
    == (equipment.is_listed(contact, @equipment.faulty) or any channel in @channels {
      channel.contact() == contact and @equipment.dead.has(channel.place())
    })

  @equipment.lists_as_faulty(contact)
    or (@channel_of(contact) is some(index) and @channels[index].role is :dead)
}

pub spec fn Wiring.works(self, contact: Contact) -> Bool {
  @equipment.is_connected(contact) and not @is_faulty(contact)
}

// Returns none if the contact is unplugged or faulty.
pub fn Wiring.good_channel_of(self, contact: Contact) -> Size? {
  if @is_faulty(contact) { none } else { @channel_of(contact) }
}

// Whether the channel has a contact that isn't faulty.
pub spec fn Wiring.is_good(self, index: Size) -> Bool {
  @channels[index].contact() is some(contact) and not @is_faulty(contact)
}

// Consecutive channels of one bank, which hold one cable, or else have no pins and the same role.
// `start` is an index.
pub data Block { bank: Size, start: Size, size: Size, cable: Size? }

pub fn Wiring.blocks(self) -> List<Block> {
  var blocks = List<Block>(), start = 0
  for run in @channels.chunks_by(
    channel => (channel.bank, channel.lead?.cable, channel.vacancy())
  ) {
    blocks.push(Block { bank: run[0].bank, start, size: run.size, cable: run[0].lead?.cable })
    start += run.size
  }

  blocks
}
