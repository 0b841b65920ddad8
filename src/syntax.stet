// How a description is written: its lines, words, numbers and settings. This knows nothing of what
// they mean.
import ./layout { Count, max_count }

// What's wrong with the line that's being read.
pub data Problem { message: Text }

pub fn problem(take message: Text) -> Problem { Problem { message } }

// Whatever an editor may show as the end of a line has to end a comment, or the comment would hide
// the next line. This also drops a byte-order mark.
pub fn with_plain_line_ends(text: Str) -> Text {
  var plain = ""
  for c in text.trim_prefix("\u{feff}").replace("\r\n", "\n").chars {
    is_line_end = c is '\r' | '\u{b}' | '\u{c}' | '\u{85}' | '\u{2028}' | '\u{2029}'
    plain.push_char(if is_line_end { '\n' } else { c })
  }

  plain
}

// The words before any comment. A # inside a word, as in G#5, is a slip, and mustn't hide the rest
// of the line.
pub fn words_of(line: Str) -> List<Str> {
  var words = line.words().list()
  if words.find_where(word => word.starts_with("#")) is some(comment) { words.truncate(comment) }
  words
}

pub fn read_count(what: Str, text: Str, most: Count = max_count) -> Count {
  if text.parse_digits(10) is some(number) and Count.of(number) is some(count) and count <= most {
    return count
  }

  fail problem("{what} must be a whole number from 1 to {most.with_commas()}, not '{text}'")
}

// Reads `numbers`, which is 5 or 5..8, and returns the first and the last. It's all or the end of
// `word`. `names` says what a message calls each of the two.
pub fn read_range(
  word: Str,
  numbers: Str,
  names: (Str, Str),
  most: Count = max_count,
) -> (Count, Count) {
  (start, end) = numbers.cut_text("..")
  first = read_count(names.0, start, most)
  last = read_count(names.1, end else start, most)
  if last < first { fail problem("{word} runs backward") }
  (first, last)
}

// The words of the form key=value on one line.
pub type Settings { values: Map<Text, Text> }

pub fn Settings.read(words: [Str], keys: [Str]) -> Settings {
  var values = Map<Text, Text>()
  for word in words {
    (key, some(value)) =
      word.cut('=') else fail problem("expected key=value, with no spaces, but found '{word}'")
    if not keys.has(key) {
      fail problem("expected {either(keys)} before =, not '{key}'")
    }

    if values.has(key) { fail problem("{key}= is given twice") }
    values[key] = value
  }

  Settings { values }
}

pub fn Settings.has(self, key: Str) -> Bool { @values.has(key) }

pub fn Settings.text(self, key: Str) -> Text {
  @values.get(key) else fail problem("{key}= is missing")
}

pub fn Settings.count(self, key: Str, most: Count) -> Count { read_count(key, @text(key), most) }

// Takes each word that the key may have, with what it means.
pub fn Settings.choice<T: Copy>(self, key: Str, choices: [(Str, T)]) -> T {
  words = choices.map(choice => choice.0)
  value = @values.get(key) else fail problem("{key}= is missing, and must be {either(words)}")
  index = words.find(value) else fail problem("{key} must be {either(words)}, not '{value}'")
  choices[index].1
}

// Lists words as "a, b or c".
pub fn either(words: [Str]) -> Text {
  last = words.size - 1
  if last == 0 { "{words[0]}" } else { "{words[..last].join(", ")} or {words[last]}" }
}
