// The chart for the person who plugs in the cables.
import unicode
import ./equipment { Cable, Contact, range_label }
import ./wiring { Block, Wiring }

pub fn text(wired: Wiring) -> Text {
  var rows: List<List<Text>> = [["Bank", "Sockets", "Channels", "Cable", "Contacts", "Notes"]]
  for index, blocks in wired.blocks().chunks_by(block => block.bank()).list() {
    if index > 0 { rows.push([]) }
    for block in blocks { rows.push(row(wired, block)) }
  }

  listed = wired.equipment
  unplugged = listed.cables().filter(cable => not listed.is_plugged(cable))
  if not unplugged.is_empty() { rows.push([]) }
  for cable in unplugged {
    rows.push([
      "-",
      "-",
      "-",
      listed.cable_label(cable),
      listed.contacts_label(cable),
      "leave unplugged",
    ])
  }

  unicode.format_table(rows, [])
}

fn row(wired: Wiring, block: Block) -> List<Text> {
  listed = wired.equipment
  position: List<Text> = [
    listed.banks[block.bank()].name,
    block.sockets.label(),
    range_label(block.first_channel + 1, block.first_channel + block.sockets.size),
  ]

  occupant: List<Text> = match block.occupant {
    :cable(index) => {
      cable = wired.cables[index]
      [listed.cable_label(cable), listed.contacts_label(cable), notes(wired, cable)]
    }
    :held(cable) => ["(empty)", "", "held for {listed.cable_label(cable)}"]
    :aux(name) => ["(aux)", name]
    :dead => ["(dead)"]
    :empty => ["(empty)"]
  }

  position + occupant
}

fn notes(wired: Wiring, cable: Cable) -> Text {
  var faulty = List<Text>(), remarks = List<Text>()
  for number in cable.first..=cable.last {
    contact = Contact { electrode: cable.electrode, number }
    if wired.is_faulty(contact) { faulty.push(wired.equipment.label(contact)) }
  }

  if not faulty.is_empty() { remarks.push("faulty: {faulty.join(" ")}") }
  spare = cable.pins - (cable.last - cable.first + 1)
  if spare > 0 {
    remarks.push("{spare.with_noun("spare pin", "spare pins")} at the end")
  }

  remarks.join("; ")
}
