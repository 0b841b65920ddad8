// The CSV tables that analysis software reads.
import csv
import ./equipment { Contact }
import ./wiring { Wiring }

type Status = good | faulty | spare | empty

fn status(wired: Wiring, index: Size) -> Status {
  lead = wired.channels[index].lead else return :empty
  contact = lead.contact else return :spare
  if wired.equipment.is_faulty(contact) { :faulty } else { :good }
}

// No contact's label has a dot, so each channel's label is its own.
fn label(wired: Wiring, index: Size) -> Text {
  contact = wired.channels[index].contact() else return "unused.{index + 1}"
  wired.equipment.label(contact)
}

fn new_writer() -> csv.Writer { csv.Writer.for_programs(',', line_ending: :lf) }

// One row for each of the amplifier's channels, whether or not it has a contact.
pub fn channels(wired: Wiring) -> Text {
  listed = wired.equipment
  var out = new_writer()
  out.write_row([
    "channel", "label", "status", "bank", "socket", "cable", "pin", "electrode", "contact", "row",
    "column",
  ])
  for index, channel in wired.channels {
    position: List<Text> = [
      "{index + 1}",
      label(wired, index),
      status(wired, index).name,
      listed.banks[channel.bank].name,
      "{channel.socket}",
    ]

    cable: List<Text> = match channel.lead {
      some(lead) => [listed.cable_label(wired.cables[lead.cable]), "{lead.pin}"]
      none => ["", ""]
    }

    out.write_row(position + cable + contact_cells(wired, channel.contact()))
  }

  out.take_text()
}

fn contact_cells(wired: Wiring, held: Contact?) -> List<Text> {
  contact = held else return ["", "", "", ""]
  electrode = wired.equipment.electrodes[contact.electrode]
  place = electrode.layout.place_of(contact.number)
  [electrode.name, "{contact.number}", "{place.row}", "{place.column}"]
}
