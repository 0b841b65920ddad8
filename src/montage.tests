import ./description

fn wire(lines: Str) -> Wiring {
  wiring.connect(description.parse("bank A sockets=8\n{lines}"))
}

fn names(recipes: [Recipe]) -> Text { recipes.map(recipe => recipe.name).join(" ") }

test "pairs don't jump between electrodes on adjacent channels" {
  expect names(bipolar(wire("strip S contacts=2\nstrip T contacts=2"))) == "S1-S2 T1-T2"
}

test "pairs don't wrap around a grid's edge" {
  expect names(bipolar(wire("grid G rows=2 columns=2 first=top-left along=rows")))
    == "G1-G2 G3-G4 G1-G3 G2-G4"
}

test "pairs don't bridge a faulty or unplugged contact" {
  gap = each("faulty S3", "unplugged S/3")
  expect names(bipolar(wire("strip S contacts=5 cables=1\n{gap}"))) == "S1-S2 S4-S5"
}
