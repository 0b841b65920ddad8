import ./shapes { texts_in }
import ./wiring { wire }

fn labels(picture: Str) -> Text { texts_in(picture).map(text => text.words()).join("|") }

test "each socket shows its number, what's in it and its channel" {
  text = "bank A sockets=1\nbank B sockets=4\nstrip S contacts=2 cables=3\nfaulty S2"
  picture = svg(wire(text))
  expect labels(picture).starts_with(
    "Bank A|1 socket, from channel 1|1|empty|ch 1|"
      + "Bank B|4 sockets, from channel 2|S/1|1|S1|ch 2|2|S2|ch 3|3|spare|ch 4|4|empty|ch 5|"
  )
  expect picture.count(faulty_red) == 1
}

test "aux, dead and held sockets are named, and the key explains each kind once" {
  text = """
    bank A sockets=7
    strip S contacts=4
    plug S/1 bank=A socket=1
    unplugged S/1
    dead A 3
    aux dead bank=A socket=5
    aux ECG bank=A socket=6
    """
  words = labels(svg(wire(text)))
  expect words.starts_with(
    "Bank A|7 sockets, from channel 1|for S/1|1|held|ch 1|2|held|ch 2|3|dead|ch 3|"
      + "for S/1|4|held|ch 4|aux|5|dead|ch 5|aux|6|ECG|ch 6|7|empty|ch 7|"
  )
  expect words.count(each(": held", ": aux", ": dead")) == 1
}
