// Chooses a bank for each cable, so that no bank has more pins than sockets.
import ./layout { Count }

// Takes each cable's pins and each bank's sockets, and returns the index of each cable's bank.
// Each cable goes in the first bank that has room, so one that's added last moves no other.
pub fn choose_banks(cables: [Count], banks: [Count]) -> List<Size>? {
  claim if result is some(chosen) {
    chosen.size == cables.size and every bank in chosen { bank < banks.size }
  }

  var room: List<Int> = banks.map(sockets => Int(sockets)), chosen = List<Size>()
  for pins in cables {
    bank = try room.find_where(free => free >= pins)
    room[bank] -= pins
    chosen.push(bank)
  }

  chosen
}
