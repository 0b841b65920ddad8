// Draws each electrode as it lies, with its contacts' numbers and channels.
import markup
import ./drawing { Panel, faulty_red, ink, muted }
import ./equipment { Cable, Contact, Electrode, Equipment, Neighbors, Stretch }
import ./layout { Layout }
import ./montage
import ./wiring { Block, Wiring }

pub const title = "Electrodes"

const pitch = 64
const radius = 24
const line_height = 18

pub fn svg(wired: Wiring) -> Text {
  blocks = wired.blocks()
  panels = List.filled_by(wired.equipment.electrodes.size, index => panel(wired, blocks, index))
  drawing.page(title, panels, [
    "Each contact shows its number and channel, in the color of its cable. A line joins neighbors that are compared.",
    "Solid red: faulty, and given no weight. Dashed: unplugged.",
  ])
}

fn panel(wired: Wiring, blocks: [Block], index: Size) -> Panel {
  electrode = wired.equipment.electrodes[index]
  sheet = electrode.layout
  var width = sheet.columns * pitch + 8, height = sheet.rows * pitch + 8
  corner = if electrode.kind is :strip { height / 2 } else { 18 }
  var shapes: List<Html> = [
    "<rect width='{width}' height='{height}' rx='{corner}' fill='#f3f5f8' stroke='#c3cad4'/>\n",
  ]

  for pair in sheet.neighbor_pairs() {
    low = Contact { electrode: index, number: pair.low }
    high = Contact { electrode: index, number: pair.high }
    if montage.compare(wired, Neighbors { low, high }) is none { continue }
    (x1, y1) = center(sheet, pair.low)
    (x2, y2) = center(sheet, pair.high)
    shapes.push(
      "<line x1='{x1}' y1='{y1}' x2='{x2}' y2='{y2}' stroke='{muted}' stroke-width='3'/>\n"
    )
  }

  for number in 1..=sheet.contacts() {
    shapes.append(contact_shapes(wired, Contact { electrode: index, number }))
  }

  height += 4
  for block in blocks {
    :cable(cable) = block.occupant else continue
    if wired.cables[cable].electrode != index { continue }
    text = cable_caption(wired.equipment, wired.cables[cable], block.sockets)
    height += line_height
    color = drawing.cable_color(cable)
    shapes.push("<circle cx='7' cy='{height - 4}' r='6' fill='{color}' stroke='{muted}'/>\n")
    shapes.push(drawing.caption(20, height, text))
    width = max(width, 20 + drawing.text_width(text, 11))
  }

  drawing.titled(electrode.name, detail(electrode), Panel { width, height, shapes })
}

fn cable_caption(listed: Equipment, cable: Cable, sockets: Stretch) -> Text {
  bank = listed.banks[sockets.start.bank].name
  noun = if sockets.size == 1 { "socket" } else { "sockets" }
  "{listed.cable_label(cable)}: {listed.contacts_label(cable)} in bank {bank}, {noun} {sockets.label()}"
}

fn detail(electrode: Electrode) -> Text {
  sheet = electrode.layout
  match electrode.kind {
    :strip =>
      "strip of {sheet.columns}, from the {if sheet.first.is_right { "right" } else { "left" }}"
    :grid => {
      verb = if sheet.snakes { "snaking" } else { "numbered" }
      "{sheet.rows} × {sheet.columns} grid, {verb} along {sheet.along.name} from the {sheet.first.word}"
    }
  }
}

fn center(sheet: Layout, number: Int) -> (Int, Int) {
  place = sheet.place_of(number)
  (4 + place.column * pitch - pitch / 2, 4 + place.row * pitch - pitch / 2)
}

fn contact_shapes(wired: Wiring, contact: Contact) -> List<Html> {
  (x, y) = center(wired.equipment.electrodes[contact.electrode].layout, contact.number)
  channel = wired.channel_of(contact)
  is_faulty = wired.is_faulty(contact)
  fill: Text = if is_faulty {
    faulty_red
  } else if channel is some(index) and wired.channels[index].lead is some(lead) {
    drawing.cable_color(lead.cable)
  } else {
    "white"
  }

  color = if is_faulty { "white" } else if channel is none { muted } else { ink }
  dashes = if channel is none { "4 3" } else { "none" }
  below = if channel is some(index) { "ch {index + 1}" } else { "no ch" }
  [
    "<circle cx='{x}' cy='{y}' r='{radius}' fill='{fill}' stroke='{muted}' stroke-dasharray='{dashes}'/>\n",
    drawing.centered(x, y - 1, "{contact.number}", 15, color, is_bold: true),
    drawing.centered(x, y + 12, below, 10, color),
  ]
}
