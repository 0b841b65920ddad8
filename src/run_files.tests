import ./wiring { wire }

// Files are looked up by name, since that's how a user tells them apart.
pub fn contents(wired: Wiring, name: Str) -> Text {
  file = File.named(name) else panic("there's no such file")
  var bytes = List<u8>()
  write(wired, file, piece => bytes.extend(piece))
  bytes.into_text() else panic("the file isn't UTF-8")
}

// The lines below a table's header.
pub fn body(wired: Wiring, name: Str) -> List<Text> {
  contents(wired, name).lines()[1..].map(line => "{line}")
}

const example: [u8] = embed "../examples/ward.txt"

// Changes one byte, or cuts the text off there.
test "a damaged description is refused or used, and never crashes" (position: u16, byte: u8?) {
  var input = copy example
  index = Int(position) % input.size
  if byte is some(replacement) { input[index] = replacement } else { input.truncate(index) }
  wired = wire(input.utf8_lossy()) catch _ { return }
  for file in File.all { expect contents(wired, file.file_name).ends_with("\n") }
}
