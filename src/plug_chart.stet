// The chart for the person who plugs in the cables.
import unicode
import ./equipment { Cable, Contact, Equipment }
import ./wiring { Block, Wiring }

pub fn text(wired: Wiring) -> Text {
  var rows: List<List<Text>> = [["Bank", "Sockets", "Channels", "Cable", "Contacts", "Notes"]]
  for index, blocks in wired.blocks().chunks_by(block => block.bank()).list() {
    if index > 0 { rows.push([]) }
    for block in blocks { rows.push(row(wired, block)) }
  }

  listed = wired.equipment
  unplugged = listed.cables().filter(cable => not listed.is_plugged(cable))
  if not unplugged.is_empty() { rows.push([]) }
  for cable in unplugged {
    rows.push([
      "-",
      "-",
      "-",
      listed.cable_label(cable),
      contacts(listed, cable),
      "leave unplugged",
    ])
  }

  unicode.format_table(rows, [])
}

fn row(wired: Wiring, block: Block) -> List<Text> {
  listed = wired.equipment
  position: List<Text> = [
    listed.banks[block.bank()].name,
    sockets(block),
    range(block.first_channel + 1, block.first_channel + block.sockets.size),
  ]

  occupant: List<Text> = match block.occupant {
    :cable(index) => {
      cable = wired.cables[index]
      [listed.cable_label(cable), contacts(listed, cable), notes(wired, cable)]
    }
    :held(cable) => ["(empty)", "", "held for {listed.cable_label(cable)}"]
    :aux(name) => ["(aux)", name]
    :dead => ["(dead)"]
    :empty => ["(empty)"]
  }

  position + occupant
}

fn contacts(listed: Equipment, cable: Cable) -> Text {
  "{listed.electrodes[cable.electrode].name}{range(cable.first, cable.last)}"
}

fn notes(wired: Wiring, cable: Cable) -> Text {
  var faulty = List<Text>(), remarks = List<Text>()
  for number in cable.first..=cable.last {
    contact = Contact { electrode: cable.electrode, number }
    if wired.is_faulty(contact) { faulty.push(wired.equipment.label(contact)) }
  }

  if not faulty.is_empty() { remarks.push("faulty: {faulty.join(" ")}") }
  spare = cable.pins - (cable.last - cable.first + 1)
  if spare > 0 {
    remarks.push("{spare.with_noun("spare pin", "spare pins")} at the end")
  }

  remarks.join("; ")
}

// A dash would make G1-8 look like the name of a bipolar recipe.
fn range(first: Int, last: Int) -> Text {
  if first == last { "{first}" } else { "{first}..{last}" }
}

// Where one cable goes, in a line. `cable` is the block's.
pub fn summary(wired: Wiring, block: Block, cable: Size) -> Text {
  listed = wired.equipment
  name = listed.cable_label(wired.cables[cable])
  noun = if block.sockets.size == 1 { "socket" } else { "sockets" }
  "{name}: {contacts(listed, wired.cables[cable])} in bank {listed.banks[block.bank()].name}, {noun} {sockets(block)}"
}

fn sockets(block: Block) -> Text { range(block.sockets.start.number, block.sockets.last()) }

// The lines that would fix each plugged-in cable that isn't fixed yet. An empty line comes first,
// since they're appended to a description whose last line may not have ended.
pub fn plug_lines(wired: Wiring) -> Text {
  listed = wired.equipment
  var lines: List<Text> = List.filled(wired.cables.size, "")
  for block in wired.blocks() {
    :cable(index) = block.occupant else continue
    cable = wired.cables[index]
    if listed.plugs.has(cable) { continue }
    socket = block.sockets.start.number
    lines[index] =
      "plug {listed.cable_label(cable)} bank={listed.banks[block.bank()].name} socket={socket}\n"
  }

  joined = lines.join("")
  if joined.is_empty() { "" } else { "\n{joined}" }
}
