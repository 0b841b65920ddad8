// The CSV tables that analysis software reads.
import csv
import ./decimals
import ./equipment { Contact }
import ./montage { Recipe }
import ./wiring { Channel, Wiring }

type Status = good | faulty | spare | empty | aux | dead

fn status(wired: Wiring, channel: Channel) -> Status {
  match channel.occupant() {
    :cable(_) => {
      contact = channel.contact() else return :spare
      if wired.is_faulty(contact) { :faulty } else { :good }
    }
    :held(_) | :empty => :empty
    :aux(_) => :aux
    :dead => :dead
  }
}

// No contact's label or aux's name has a dot, so each channel's label is its own.
fn label(wired: Wiring, index: Size) -> Text {
  channel = wired.channels[index]
  if channel.occupant() is :aux(name) { return name }
  contact = channel.contact() else return "unused.{index + 1}"
  wired.equipment.label(contact)
}

fn new_writer() -> csv.Writer { csv.Writer.for_programs(',', line_ending: :lf) }

// One row for each of the amplifier's channels, whether or not it has a contact.
pub fn channels(wired: Wiring) -> Text {
  listed = wired.equipment
  var out = new_writer()
  out.write_row([
    "channel", "label", "status", "bank", "socket", "cable", "pin", "electrode", "contact", "row",
    "column",
  ])
  for index, channel in wired.channels {
    position: List<Text> = [
      "{index + 1}",
      label(wired, index),
      status(wired, channel).name,
      listed.banks[channel.socket.bank].name,
      "{channel.socket.number}",
    ]

    cable: List<Text> = match channel.lead {
      some(lead) => [listed.cable_label(wired.cables[lead.cable]), "{lead.pin}"]
      none => ["", ""]
    }

    out.write_row(position + cable + contact_cells(wired, channel.contact()))
  }

  out.take_text()
}

fn contact_cells(wired: Wiring, carried: Contact?) -> List<Text> {
  contact = carried else return ["", "", "", ""]
  electrode = wired.equipment.electrodes[contact.electrode]
  place = electrode.layout.place_of(contact.number)
  [electrode.name, "{contact.number}", "{place.row}", "{place.column}"]
}

// One row for each two neighbors, with the reason if they aren't compared.
pub fn neighbors(wired: Wiring) -> Text {
  listed = wired.equipment
  var out = new_writer()
  out.write_row(["first", "second", "first_channel", "second_channel", "along", "status", "recipe"])
  for pair in listed.neighbors() {
    sheet = listed.electrodes[pair.low.electrode].layout
    shares_row = sheet.place_of(pair.low.number).row == sheet.place_of(pair.high.number).row
    outcome: List<Text> = match montage.compare(wired, pair) {
      some(recipe) => ["compared", recipe.name]
      none if wired.is_faulty(pair.low) or wired.is_faulty(pair.high) => ["faulty", ""]
      none => ["unplugged", ""]
    }

    contacts: List<Text> = [
      listed.label(pair.low),
      listed.label(pair.high),
      channel_cell(wired, pair.low),
      channel_cell(wired, pair.high),
      if shares_row { "row" } else { "column" },
    ]

    out.write_row(contacts + outcome)
  }

  out.take_text()
}

fn channel_cell(wired: Wiring, contact: Contact) -> Text {
  if wired.channel_of(contact) is some(index) { "{index + 1}" } else { "" }
}

// One row for each recipe and one column for each channel, so that the matrix applies to a
// recording as it is. It grows with the square of the channels, so it goes out a row at a time.
pub fn write_weights<E>(wired: Wiring, recipes: [Recipe], add: fn([u8]) fails E) {
  proved require every recipe in recipes { recipe.is_sound(wired) }

  var out = new_writer()
  out.write_cell("recipe")
  out.write_cell("divisor")
  for index in 0..wired.channels.size { out.write_cell(label(wired, index)) }
  add(out.take_text())
  for recipe in recipes {
    out.write_cell(recipe.name)
    if wired.equipment.decimal_places is some(places) {
      out.write_cell("1")
      for units in recipe.decimal_weights(wired, places) {
        out.write_cell(decimals.text(units, places))
      }
    } else {
      out.write_cell("{recipe.divisor()}")
      for weight in recipe.weights(wired) { out.write_cell("{weight}") }
    }

    add(out.take_text())
  }
}
