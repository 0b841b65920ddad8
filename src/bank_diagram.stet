// Draws each bank's sockets, with the cables that go in them.
import markup
import ./drawing { Panel, faulty_red, ink, muted }
import ./equipment { Contact }
import ./wiring { Block, Channel, Wiring }

pub const title = "Amplifier banks"

const sockets_per_row = 16
const row_height = 70  // This includes the space above a row, where cables are named.
const socket_height = 48

const held_cream = "#fff3df"
const dead_gray = "#a9b0ba"

// How a socket is drawn. `heading` goes above the first socket of a block, and `key` is a line that
// the key has only if some socket looks like this.
data Look {
  label: Text,
  heading: Text? = none,
  fill: Text = "white",
  color: Text = muted,
  dashes: Text = "none",
  key: Text? = none,
}

fn look_of(wired: Wiring, channel: Channel) -> Look {
  match channel.occupant() {
    :cable(index) => pin_look(wired, index, channel.contact())
    :empty => Look { label: "empty", dashes: "4 3" }
    :held(cable) => Look {
      label: "held",
      heading: "for {wired.equipment.cable_label(cable)}",
      fill: held_cream,
      dashes: "1 2",
      key: "Dotted cream: held for the unplugged cable that's named above it, so leave it empty.",
    }
    :aux(name) => Look {
      label: name,
      heading: "aux",
      fill: ink,
      color: "white",
      key: "Solid black: aux, another signal, which is given no weight.",
    }
    :dead => Look {
      label: "dead",
      fill: dead_gray,
      color: ink,
      key: "Solid gray: dead, a broken socket with no pin in it.",
    }
  }
}

// `cable` is an index into the wiring's list.
fn pin_look(wired: Wiring, cable: Size, carried: Contact?) -> Look {
  heading = wired.equipment.cable_label(wired.cables[cable])
  fill = drawing.cable_color(cable)
  contact = carried else return Look { label: "spare", heading, fill }
  label = wired.equipment.label(contact)
  if wired.is_faulty(contact) {
    return Look { label, heading, fill: faulty_red, color: "white" }
  }

  Look { label, heading, fill, color: ink }
}

pub fn svg(wired: Wiring) -> Text {
  looks = wired.channels.map(channel => look_of(wired, channel))
  pitch = socket_pitch(looks)
  panels =
    wired.blocks().chunks_by(block => block.bank()).map(blocks => panel(wired, blocks, pitch))
  var key: List<Text> = [
    "Each socket shows its number, its contact and its channel. A cable is named above its first pin.",
    "Solid red: faulty, but still plugged in. Dashed: empty.",
  ]

  for look in looks {
    if look.key is some(line) { key.push_unique(line) }
  }

  drawing.page(title, panels, key.map(line => line[..]))
}

// All sockets are as wide as the longest label needs.
fn socket_pitch(looks: [Look]) -> Int {
  var pitch = 60
  for look in looks {
    pitch = max(pitch, drawing.text_width(look.label, 13) + 14)
    if look.heading is some(heading) { pitch = max(pitch, drawing.text_width(heading, 12)) }
  }

  pitch
}

// `blocks` are all of one bank's.
fn panel(wired: Wiring, blocks: [Block], pitch: Int) -> Panel {
  bank = wired.equipment.banks[blocks[0].bank()]
  width = min(bank.sockets, sockets_per_row) * pitch + 16
  height = bank.sockets.ceil_div(sockets_per_row) * row_height + 10
  var shapes: List<Html> = [
    "<rect width='{width}' height='{height}' rx='8' fill='#f3f5f8' stroke='#c3cad4'/>\n",
  ]

  for block in blocks {
    for index in block.first_channel..block.first_channel + block.sockets.size {
      shapes.append(socket_shapes(wired, index, pitch, starts_block: index == block.first_channel))
    }
  }

  first = blocks[0].first_channel + 1
  detail = "{bank.sockets.with_noun("socket", "sockets")}, from channel {first}"
  drawing.titled("Bank {bank.name}", detail, Panel { width, height, shapes })
}

fn socket_shapes(wired: Wiring, index: Size, pitch: Int, starts_block: Bool) -> List<Html> {
  channel = wired.channels[index]
  x = 10 + (channel.socket.number - 1) % sockets_per_row * pitch
  y = ((channel.socket.number - 1) / sockets_per_row + 1) * row_height - socket_height
  Look { label, heading, fill, color, dashes, .. } = look_of(wired, channel)
  var shapes = List<Html>()
  if starts_block and heading is some(words) { shapes.push(drawing.caption(x, y - 5, words)) }

  width = pitch - 4
  middle = x + width / 2
  shapes.push(
    "<rect x='{x}' y='{y}' width='{width}' height='{socket_height}' rx='5' fill='{fill}' stroke='{muted}' stroke-dasharray='{dashes}'/>\n"
  )
  shapes.push(drawing.centered(middle, y + 13, "{channel.socket.number}", 10, color))
  shapes.push(
    drawing.centered(middle, y + 28, label, 13, color, is_bold: channel.contact() is not none)
  )
  shapes.push(drawing.centered(middle, y + 41, "ch {index + 1}", 10, color))
  shapes
}
