// Reads the files in sources/ while the client may be changing them. It knows nothing of the audit,
// and leaves it to readings.stet to say what they mean for that.
import io
import system
import tasks
import ./encoding
import ./fitting
import ./layouts { Layouts }
import ./parsing
import ./tables { Key, Table }
import ./titles { max_titles }

// What one look at a file found.
pub type Content =
  | table(Table)
  | unreadable(reason: Text, legible: Set<Key>)  // It's damaged, or couldn't be opened.
  | link
  | no_longer_a_table(bytes: List<u8>)  // A table is expected at its path, and it isn't blank.
  | not_yet_a_table(is_blank: Bool)     // Its headings could still be written.
  | never_a_table(is_blank: Bool)       // It's past the lines that could have had them.

// A file, or a folder that couldn't be listed. The path "" is sources/ itself.
pub data Entry { path: Text, content: Content, is_being_written: Bool = false }

pub data Snapshot {
  entries: List<Entry>,
  fits: Map<Text, Int>,  // how many files fit each layout, whether or not they can be read
}

const attempts = 3
const header_bytes = 1 << 16  // How much of a file is read to see whether it's a table.

// Editors, sync tools and wastebaskets keep copies under such names.
pub fn is_ignored(path: Str) -> Bool {
  path.split('/').any(
    name => name.starts_with(".")
      or (name.starts_with("#") and name.ends_with("#"))
      or name.ends_with("~")
  )
}

// Reads each table that has stayed the same for `settle`, and that nobody has open for writing. It
// waits a little for the others, but not forever, or one busy file could hide changes to the rest.
// A file at an `expected` path is waited for even if it doesn't look like a table.
pub fn read_settled(settle: Duration, layouts: Layouts, expected: Set<Text>) -> Snapshot {
  for _ in 1..attempts {
    snapshot = read_once(settle, layouts, expected)
    if not snapshot.entries.any(entry => entry.is_being_written) { return snapshot }
  }

  read_once(settle, layouts, expected)
}

data Listing { files: Map<Text, io.Stat> = Map(), failures: List<Entry> = [] }

fn list() -> Listing {
  var listing = Listing {}
  entries = io.Folder.open_to_read("sources").walk(
    enter: below => not is_ignored(below),
    on_failure: (below, e) => listing.failures.push(failure(below, e)),
  ) catch e {
    if e.reason is not :missing | :not_folder { listing.failures.push(failure("", e)) }
    return listing
  }

  for entry in entries {
    if entry.stat.kind is :folder or is_ignored(entry.name) { continue }
    listing.files[entry.name] = entry.stat
  }

  listing
}

fn failure(path: Str, e: io.Error) -> Entry {
  Entry { path, content: :unreadable("{e.reason}", Set()) }
}

fn read_once(settle: Duration, layouts: Layouts, expected: Set<Text>) -> Snapshot {
  before = list()
  if tasks.sleep(settle) is not :woke { fail io.error("sources", :canceled) }
  var files = List<Entry>(), fits = Map<Text, Int>()
  for path, stat in before.files {
    files.push(match stat.kind {
      :file => look(path, expected.has(path), layouts, edit fits) catch e { failure(path, e) }
      :link => Entry { path, content: :link }
      else => Entry { path, content: :not_yet_a_table(is_blank: false) }
    })
  }

  // What was read counts only if the file is the same on both sides of the wait and the read.
  after = list()
  for edit file in files {
    has_changed = after.files.get(file.path) != before.files.get(file.path)
    if has_changed and file.content is not :never_a_table(_) { file.is_being_written = true }
  }

  var entries = copy before.failures
  for entry in after.failures { entries.push_unique(entry) }
  for path, _ in after.files {
    if before.files.has(path) { continue }
    entries.push(Entry { path, content: :not_yet_a_table(is_blank: false), is_being_written: true })
  }

  entries.append(files)
  Snapshot { entries, fits }
}

fn look(path: Str, is_expected: Bool, layouts: Layouts, edit fits: Map<Text, Int>) -> Entry {
  top = io.Folder.open_to_read("sources")
  head = read_head(top.open(path), layouts.allows_titles())
  fit = fitting.fit(head, layouts)
  for name in fit.layouts { fits.increment(name) }
  is_table = fit.is_table()
  start = head.first_items(header_bytes)
  is_blank = (encoding.is_blank(start) or encoding.is_blank(start.trim_partial_char()))
    and encoding.is_blank(top.read(path))
  is_too_late = if layouts.allows_titles() {
    titles.count_whole_lines(head) > max_titles
  } else {
    head.has('\n')
  }

  content: Content = if is_table or is_expected {
    parsed(path, top.read(path), is_expected, layouts)
  } else if is_too_late {
    return Entry { path, content: :never_a_table(is_blank) }
  } else {
    :not_yet_a_table(is_blank)
  }

  // A writer that has paused leaves the size and the time alone, but Linux knows that it's there.
  // It only tells the file's owner or root, so for anyone else the wait has to do.
  Entry { path, content, is_being_written: top.is_open_for_writing(path) == true }
}

// Returns as much of a file as could have its headings. A title may be of any length, so the middle
// of a very long line is left out, or a huge file that isn't text could fill the memory.
fn read_head(file: io.File, allows_titles: Bool) -> List<u8> {
  var piece = read_piece(file, 0), lines = 0

  // The pieces start after any byte order mark, so that it doesn't change where they end.
  var at: Int = encoding.mark_size(piece)
  var head = copy piece[..at]
  if at > 0 { piece = read_piece(file, at) }
  head.extend(piece)
  while allows_titles and piece.size == header_bytes and lines <= max_titles {
    lines += titles.count_whole_lines(piece)
    had_line_break = piece.has('\n')
    at += header_bytes
    piece = read_piece(file, at)
    if had_line_break or piece.has('\n') { head.extend(piece) }
  }

  head
}

fn read_piece(file: io.File, at: Int) -> List<u8> {
  var piece = List.filled(header_bytes, u8(0))
  piece.truncate(file.read_at(at, edit piece))
  piece
}

fn parsed(path: Str, take bytes: List<u8>, is_expected: Bool, layouts: Layouts) -> Content {
  found = parsing.parse(path, bytes, layouts) catch e { return :unreadable(e.reason, e.legible) }
  if take found is some(table) { return :table(table) }
  is_blank = encoding.is_blank(bytes)
  if is_expected and not is_blank { :no_longer_a_table(bytes) } else { :not_yet_a_table(is_blank) }
}
