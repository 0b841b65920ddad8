// Saves a run's files in a folder that other people may share. It writes them all as hidden drafts,
// removes the old files, and only then gives the drafts their names. Weights that were read with
// another run's channel table would silently mix the wrong contacts.
import file_details
import io
import ./recognition
import ./run_files { File }
import ./wiring { Wiring }

// Why the folder that's already there can't be used.
pub type Occupied =
  | not_a_folder
  | is_a_link
  | has_description
  | has_earlier_run
  | has_other_file(Text)

pub fn Occupied.message(self, folder: Str) -> Text {
  advice = "choose a folder that's only for the output"
  match self {
    :not_a_folder => "{folder} isn't a folder"
    :is_a_link => "{folder} couldn't be saved: it's a link, and not a folder"
    :has_description => "{folder} holds the description; {advice}"
    :has_earlier_run => "{folder} has an earlier run's files; use --replace to replace them"
    :has_other_file(name) => "{folder} holds {name}; {advice}"
  }
}

// One run's file, under the name that it has until it's put in place.
data Draft { run: Int, file: File }

const draft_prefix = ".chanmap-draft-"

fn Draft.name(self) -> Text { "{draft_prefix}{@run}-{@file.file_name}" }

fn Draft.named(name: Str) -> Draft? {
  (digits, rest) = (try name.strip_prefix(draft_prefix)).cut('-')
  draft = Draft { run: try digits.to_int(), file: try File.named(try rest) }
  if draft.name() == name { draft } else { none }
}

// `description` is the file that the run read, which mustn't be in the folder at `path`.
pub fn save(wired: Wiring, path: Path, description: Path, may_replace: Bool) {
  claim never uses files except [
    files.read,
    file_details.make_folder,
    io.sync_parent,
    io.Folder.open_to_edit,
    io.Folder.lock,
    io.Folder.create_new,
    io.Folder.remove,
    io.Folder.rename_new,
    io.Folder.sync,
    io.File.add,
    io.File.sync,
  ]

  // Of those calls, only `remove` can take a file away. It gets a draft, or else one of the nine
  // names if that was asked for.
  claim before io.Folder.remove(_, name, _) {
    name.starts_with(".chanmap-draft-")
      or (may_replace and any file in File.all { name == file.file_name })
  }

  // Nothing in the folder changes unless it has passed the check.
  claim before io.Folder.create_new(_, _) { replaceable_files(_, may_replace) returned _ }
  claim before io.Folder.remove(_, _, _) { replaceable_files(_, may_replace) returned _ }
  claim before io.Folder.rename_new(_, _, _) { replaceable_files(_, may_replace) returned _ }

  // A draft gets its name only if every write and removal has worked and been followed by a sync,
  // and nothing is written after that.
  claim before io.Folder.rename_new(_, _, _) {
    after io.File.add(_, _) returned _ { io.File.sync returned _ }
  }

  claim before io.Folder.rename_new(_, _, _) {
    after io.Folder.remove(_, _, _) returned _ { io.Folder.sync returned _ }
  }

  claim before io.Folder.rename_new(_, _, _) {
    io.File.add never failed and io.File.sync never failed and io.Folder.remove never failed
  }

  claim before io.File.add(_, _) { io.Folder.rename_new never called }

  if holds(path, description) { fail Occupied.has_description }
  folder = open_folder(path)
  _turn = wait_for_turn(folder)
  _ = replaceable_files(folder, may_replace)
  run = Random.below(Int.max_value())
  {
    // A killed run's drafts may hold the room that this one needs.
    remove_drafts(folder, draft => draft.run != run)
    for file in File.all { write_draft(wired, folder, Draft { run, file }) }
    put_in_place(folder, run, may_replace)
  } catch e {
    remove_drafts(folder, draft => draft.run == run) catch _ {}  // The next run removes the rest.
    match e {
      Occupied(reason) => fail reason
      io.Error(reason) => fail reason.error()
    }
  }
}

fn holds(folder: Path, file: Path) -> Bool {
  // A pipe or a deleted file, such as /dev/fd/63 may be, has no path of its own to compare.
  _ = io.real_path(file) catch io.Error { reason: :missing, .. } { return false }
  io.is_within(file, folder)
}

fn open_folder(path: Path) -> io.Folder {
  if io.stat_no_follow(path) is some(found) {
    if found.kind is :link { fail Occupied.is_a_link }
    if found.kind is not :folder { fail Occupied.not_a_folder }
  } else {
    file_details.make_folder(path, 0o777, durable: false) catch e {
      if e.reason is not :exists { fail e.error() }  // Another run may have just made it.
    }
  }

  io.sync_parent(path)  // The run that made it may have been killed before it got here.
  io.Folder.open_to_edit(path)
}

// Returns none on a disk that has no locks.
fn wait_for_turn(folder: io.Folder) -> io.Lock? {
  folder.lock() catch io.Error { reason: :unsupported, .. } { return none }
}

fn write_draft(wired: Wiring, folder: io.Folder, draft: Draft) {
  out = folder.create_new(draft.name(), replacing: none)
  run_files.write(wired, draft.file, piece => out.add(piece))
  out.sync()
}

fn put_in_place(folder: io.Folder, run: Int, may_replace: Bool) {
  // On a network disk, the lock may not keep out another machine's run. Once its drafts are gone it
  // can put nothing more in place, so this has to come before the old files are listed.
  remove_drafts(folder, draft => draft.run != run)

  // Large tables take many seconds to write, and someone may have used the folder since.
  for file in replaceable_files(folder, may_replace) {
    folder.remove(file.file_name, durable: false)
  }

  folder.sync()  // Otherwise a power cut could bring an old file back among the new ones.
  for file in File.all {
    folder.rename_new(Draft { run, file }.name(), file.file_name, durable: false)
  }

  folder.sync()
}

fn remove_drafts(folder: io.Folder, is_unwanted: fn(Draft) -> Bool) {
  for name in folder.list_names() {
    if Draft.named(name) is some(draft) and is_unwanted(draft) {
      folder.remove(name, durable: false)
    }
  }
}

// Returns the earlier run's files. Fails if they may not be replaced, or if the folder has anything
// that no run wrote.
fn replaceable_files(folder: io.Folder, may_replace: Bool) -> List<File> {
  var found = List<File>()
  for entry in folder.list() {
    if entry.stat.kind is not :file { fail Occupied.has_other_file(entry.name) }
    if File.named(entry.name) is some(file) and recognition.is_ours(folder, file) {
      found.push(file)
    } else if Draft.named(entry.name) is none {
      fail Occupied.has_other_file(entry.name)
    }
  }

  if not found.is_empty() and not may_replace { fail Occupied.has_earlier_run }
  found
}
