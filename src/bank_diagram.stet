// Draws each bank's sockets, with the cables that go in them.
import markup
import ./drawing { Panel, faulty_red, ink, muted }
import ./equipment { Contact }
import ./wiring { Block, Wiring }

const sockets_per_row = 16
const row_height = 70  // This includes the space above a row, where cables are named.
const socket_height = 48

pub fn svg(wired: Wiring) -> Text {
  pitch = socket_pitch(wired)
  panels = wired.blocks().chunks_by(block => block.bank).map(blocks => panel(wired, blocks, pitch))
  drawing.page("Amplifier banks", panels, [
    "Each socket shows its number, its contact and its channel. A cable is named above its first pin.",
    "Solid red: faulty, but still plugged in. Dashed: empty.",
  ])
}

// All sockets are as wide as the longest label needs.
fn socket_pitch(wired: Wiring) -> Int {
  var pitch = 60
  for cable in wired.cables {
    last_label = wired.equipment.label(Contact { electrode: cable.electrode, number: cable.last })
    pitch = max(pitch, drawing.text_width(last_label, 13) + 14)
  }

  pitch
}

// `blocks` are all of one bank's.
fn panel(wired: Wiring, blocks: [Block], pitch: Int) -> Panel {
  bank = wired.equipment.banks[blocks[0].bank]
  width = min(bank.sockets, sockets_per_row) * pitch + 16
  height = bank.sockets.ceil_div(sockets_per_row) * row_height + 10
  var shapes: List<Html> = [
    "<rect width='{width}' height='{height}' rx='8' fill='#f3f5f8' stroke='#c3cad4'/>\n",
  ]

  for block in blocks {
    for index in block.start..block.start + block.size {
      shapes.append(socket_shapes(wired, index, pitch))
    }
  }

  first = blocks[0].start + 1
  detail = "{bank.sockets.with_noun("socket", "sockets")}, from channel {first}"
  drawing.titled("Bank {bank.name}", detail, Panel { width, height, shapes })
}

fn socket_shapes(wired: Wiring, index: Size, pitch: Int) -> List<Html> {
  listed = wired.equipment
  channel = wired.channels[index]
  x = 10 + (channel.socket - 1) % sockets_per_row * pitch
  y = ((channel.socket - 1) / sockets_per_row + 1) * row_height - socket_height
  var shapes = List<Html>(), fill: Text = "white", color = muted, label: Text = "empty"
  if channel.lead is some(lead) {
    if lead.pin == 1 {
      shapes.push(drawing.caption(x, y - 5, listed.cable_label(wired.cables[lead.cable])))
    }

    fill = drawing.cable_color(lead.cable)
    label = "spare"
  }

  if channel.contact() is some(contact) {
    label = listed.label(contact)
    color = if wired.is_faulty(contact) { "white" } else { ink }
    if wired.is_faulty(contact) { fill = faulty_red }
  }

  width = pitch - 4
  middle = x + width / 2
  dashes = if channel.lead is none { "4 3" } else { "none" }
  shapes.push(
    "<rect x='{x}' y='{y}' width='{width}' height='{socket_height}' rx='5' fill='{fill}' stroke='{muted}' stroke-dasharray='{dashes}'/>\n"
  )
  shapes.push(drawing.centered(middle, y + 13, "{channel.socket}", 10, color))
  shapes.push(
    drawing.centered(middle, y + 28, label, 13, color, is_bold: channel.contact() is not none)
  )
  shapes.push(drawing.centered(middle, y + 41, "ch {index + 1}", 10, color))
  shapes
}
