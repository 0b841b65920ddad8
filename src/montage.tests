import ./wiring { wire_in_one_bank }

fn names(recipes: [Recipe]) -> Text { recipes.map(recipe => recipe.name).join(" ") }

test "pairs don't jump between electrodes on adjacent channels" {
  expect names(bipolar(wire_in_one_bank("strip S contacts=2\nstrip T contacts=2"))) == "S1-S2 T1-T2"
}

test "pairs don't wrap around a grid's edge" {
  expect names(bipolar(wire_in_one_bank("grid G rows=2 columns=2 first=top-left along=rows")))
    == "G1-G2 G3-G4 G1-G3 G2-G4"
}

test "pairs don't bridge a faulty or unplugged contact" {
  gap = each("faulty S3", "unplugged S/3")
  expect names(bipolar(wire_in_one_bank("strip S contacts=5 cables=1\n{gap}"))) == "S1-S2 S4-S5"
}

fn rows(wired: Wiring, groups: [Group]) -> List<Text> {
  averages(wired, groups)
    .map(recipe => "{recipe.name} = {recipe.weights(wired)} / {recipe.divisor()}")
}

test "the common average leaves out faulty contacts, spare pins and empty sockets" {
  wired = wire_in_one_bank("strip S contacts=2 cables=3\nstrip T contacts=2\nfaulty T1")
  expect rows(wired, [wired.equipment.common_group()]) == [
    "avg(all)-S1 = [-2, 1, 0, 0, 1, 0, 0, 0] / 3",
    "avg(all)-S2 = [1, -2, 0, 0, 1, 0, 0, 0] / 3",
    "avg(all)-T2 = [1, 1, 0, 0, -2, 0, 0, 0] / 3",
  ]
}

test "the other polarity changes each name and sign" {
  wired = wire_in_one_bank("strip S contacts=3\npolarity contact-minus-average")
  expect rows(wired, wired.equipment.electrode_groups())[0]
    == "S1-avg(S) = [2, -1, -1, 0, 0, 0, 0, 0] / 3"
}

test "a contact that's listed twice counts once, and one with no partner has no recipe" {
  wired =
    wire_in_one_bank("strip S contacts=3\nstrip T contacts=2\nfaulty T2\ngroup Mix S1 T S1..1")
  expect rows(wired, wired.equipment.groups) == [
    "avg(Mix)-S1 = [-1, 0, 0, 1, 0, 0, 0, 0] / 2",
    "avg(Mix)-T1 = [1, 0, 0, -1, 0, 0, 0, 0] / 2",
  ]
  expect names(averages(wired, wired.equipment.electrode_groups()))
    == "avg(S)-S1 avg(S)-S2 avg(S)-S3"
}
