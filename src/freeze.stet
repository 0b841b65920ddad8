// What --freeze prints: the lines that would fix each cable where it is now.
import ./equipment { Cable, Contact }
import ./wiring { Wiring }

// One line for each plugged-in cable that isn't fixed yet, in the order they're listed. An empty
// line comes first, since they're appended to a description whose last line may not have ended.
pub fn plug_lines(wired: Wiring) -> Text {
  loose = wired.cables.filter(cable => not wired.equipment.plugs.has(cable))
  if loose.is_empty() { return "" }
  "\n" + loose.map(cable => plug_line(wired, cable)).join("")
}

fn plug_line(wired: Wiring, cable: Cable) -> Text {
  on_pin_one = Contact { electrode: cable.electrode, number: cable.first }
  index = wired.channel_of(on_pin_one) else panic("a plugged-in cable's contacts have channels")
  start = wired.channels[index].socket
  listed = wired.equipment
  "plug {listed.cable_label(cable)} bank={listed.banks[start.bank].name} socket={start.number}\n"
}
