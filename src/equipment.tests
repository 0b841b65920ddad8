fn cables_of(contacts: Count, take cable_sizes: CableSizes) -> Text {
  layout = Layout { rows: 1, columns: contacts }
  equipment = Equipment { electrodes: [Electrode { name: "S", kind: :strip, layout, cable_sizes }] }
  equipment.cables()
    .map(cable => "{equipment.cable_label(cable)}={cable.first}..{cable.last} on {cable.pins}")
    .join(", ")
}

test "a single size repeats until every contact has a cable" {
  expect cables_of(8, [4]) == "S/1=1..4 on 4, S/2=5..8 on 4"
}

test "listed sizes are used in order" {
  expect cables_of(10, [6, 4]) == "S/1=1..6 on 6, S/2=7..10 on 4"
}

test "the last cable may have spare pins" {
  expect cables_of(6, [8]) == "S/1=1..6 on 8"
  expect cables_of(9, [4]) == "S/1=1..4 on 4, S/2=5..8 on 4, S/3=9..9 on 4"
}

test "an electrode has as many cables as it counts" {
  layout = Layout { rows: 1, columns: each(7..11) }
  cable_sizes: CableSizes = if each(false, true) { [6, 5] } else { [each(1..12)] }
  electrode = Electrode { name: "S", kind: :strip, layout, cable_sizes }
  cables = Equipment { electrodes: [electrode] }.cables()
  expect electrode.cable_count() == cables.size
}
