// The terms and lemmas that the proofs in wiring.stet use along the way.
part of wiring

spec fn channels_of(channels: [Channel], contact: Contact) -> Int {
  channels.count(channel => channel.contact() == contact)
}

// The channels are the sockets of one bank that come after its first `used`.
spec fn is_run(channels: [Channel], bank: Int, used: Int) -> Bool {
  every at, channel in channels { channel.bank == bank and channel.socket == used + at + 1 }
}

// The channel is in the bank that was chosen for its cable.
spec fn Channel.follows(self, chosen: [Size]) -> Bool {
  if @lead is some(lead) { lead.cable < chosen.size and chosen[lead.cable] == @bank } else { true }
}

// How many of the first `count` cables carry the contact, and go in one of the banks `from..to`.
spec fn carriers(
  cables: [Cable],
  chosen: [Size],
  contact: Contact,
  from: Int,
  to: Int,
  count: Int,
) -> Int {
  if count <= 0 or count > cables.size or count > chosen.size { return 0 }
  is_carrier = cables[count - 1].carries(contact) and from <= chosen[count - 1] < to
  carriers(cables, chosen, contact, from, to, count - 1) + if is_carrier { 1 } else { 0 }
}

// The same for all the cables, counted a bank at a time through the first `banks`.
spec fn carriers_before(cables: [Cable], chosen: [Size], contact: Contact, banks: Int) -> Int {
  if banks <= 0 { return 0 }
  carriers_before(cables, chosen, contact, banks - 1)
    + carriers(cables, chosen, contact, banks - 1, banks, cables.size)
}

// Counting a bank at a time meets each cable once.
proof fn count_by_banks(cables: [Cable], chosen: [Size], banks: Int) {
  require chosen.size == cables.size, banks >= 0, every bank in chosen { bank < banks }
  claim every contact: Contact {
    carriers_before(cables, chosen, contact, banks) == cables.count(cable => cable.carries(contact))
  } by {
    banks_add_up(cables, chosen, contact, banks)
  }
}

proof fn banks_add_up(cables: [Cable], chosen: [Size], contact: Contact, banks: Int) {
  require banks >= 0
  claim carriers_before(cables, chosen, contact, banks)
    == carriers(cables, chosen, contact, 0, banks, cables.size)

  if banks > 0 {
    banks_add_up(cables, chosen, contact, banks - 1)
    one_more_bank(cables, chosen, contact, banks - 1, cables.size)
  }
}

proof fn one_more_bank(cables: [Cable], chosen: [Size], contact: Contact, bank: Int, count: Int) {
  require bank >= 0
  claim carriers(cables, chosen, contact, 0, bank + 1, count)
    == carriers(cables, chosen, contact, 0, bank, count)
      + carriers(cables, chosen, contact, bank, bank + 1, count)
}
