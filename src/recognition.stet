// Tells the program's own files from other people's, by how they begin. A name isn't enough to go
// by, since staff may well have a channels.csv of their own.
import io
import ./bank_diagram
import ./drawing
import ./electrode_diagram
import ./run_files { File }

// Whether some run wrote the file that has this one's name in the folder.
pub fn is_ours(folder: io.Folder, file: File) -> Bool {
  saved = folder.open(file.file_name)
  match file {
    :plug_chart => begins_with_words(saved, "Bank Sockets Channels Cable Contacts Notes")
    :channels => begins_with_words(saved, "channel,label,status,bank,socket,")
    :neighbors => begins_with_words(saved, "first,second,first_channel,")
    :bipolar | :common_average | :electrode_average | :group_average =>
      begins_with_words(saved, "recipe,divisor,")
    :electrodes => is_diagram(saved, electrode_diagram.title)
    :banks => is_diagram(saved, bank_diagram.title)
  }
}

// A diagram's first two lines have no names in them, so they're always short.
fn is_diagram(saved: io.File, title: Str) -> Bool {
  drawing.is_page(saved.reader(max_bytes: 4096).read_all(), title)
}

// The words may be spaced in any way. The chart's headings are as far apart as its names are long,
// so this reads as far as it has to.
fn begins_with_words(saved: io.File, words: Str) -> Bool {
  var start = List<u8>(), reader = saved.reader()
  while reader.next() is some(chunk) {
    for byte in chunk {
      if not byte.is_space() {
        start.push(byte)
      } else if start.last() is some(last) and last != ' ' {
        start.push(' ')
      }

      if start.size == words.size { return start == words.bytes }
    }
  }

  false
}
