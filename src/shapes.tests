// Reads back what a diagram draws, for every test that looks at one.

// One element of a diagram. Each is on a line of its own.
pub data Shape { source: Text }

pub fn shapes_in(picture: Str) -> List<Shape> { picture.lines().map(source => Shape { source }) }

// The shapes that are text, in the order they're drawn.
pub fn texts_in(picture: Str) -> List<Shape> {
  shapes_in(picture).filter(shape => shape.is_a("text"))
}

pub fn Shape.is_a(self, tag: Str) -> Bool { @source.starts_with("<{tag} ") }

pub fn Shape.get(self, name: Str) -> Text? { (try @source.cut_text(" {name}='").1).cut('\'').0 }

pub fn Shape.number(self, name: Str) -> Int {
  (@get(name) else "").to_int() else panic("no {name}")
}

pub fn Shape.words(self) -> Text {
  (@source.cut('>').1 else "").cut('<').0.replace("&#39;", "'")
}
