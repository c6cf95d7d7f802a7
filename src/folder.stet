// Reads the tables in sources/ while the client may be changing them.
import io
import system
import tasks
import ./catalog { Catalog }
import ./encoding
import ./findings { Signed }
import ./fitting
import ./layouts { Layouts }
import ./parsing
import ./salvage
import ./sorts
import ./tables { Key, Table }
import ./titles { max_titles }
import ./warnings { Warning }

pub type Obstacle =
  | being_written
  | failed(Text)
  | no_headings(are_in_later_row: Bool)  // It's where a source was, and isn't blank or a table.

// A file or folder that may hold evidence, and couldn't be read. The path "" is sources/ itself.
// Any rows that are `legible` give no figures, but they show which source it could be.
pub data Unread { path: Text, obstacle: Obstacle, legible: Set<Key> = Set() }

pub fn Unread.covers(self, path: Str) -> Bool {
  @path.is_empty() or path == @path or (path.starts_with(@path) and path.get(@path.size) == '/')
}

pub fn Unread.has_no_headings(self) -> Bool { @obstacle is :no_headings(_) }

const lost_headings = "its first row isn't the headings"

pub Unread is Shown {
  fn text(self) -> Text {
    name = if @path.is_empty() { "sources/" } else { @path }
    match @obstacle {
      :being_written => "{name} is being written"
      :failed(reason) => "{name} can't be read: {reason}"
      :no_headings(_) => "{name} can't be read: {lost_headings}"
    }
  }
}

// `warnings` names the files that look like evidence, but aren't used.
pub data Reading {
  tables: List<Table> = [],
  unread: List<Unread> = [],
  warnings: List<Warning> = [],
  fits: Map<Text, Int> = Map(),  // how many files fit each layout, whether or not they can be read
}

const attempts = 3
const header_bytes = 1 << 16  // How much of a file is read to see whether it's a table.

// Editors, sync tools and wastebaskets keep copies under such names.
pub fn is_ignored(path: Str) -> Bool {
  path.split('/').any(
    name => name.starts_with(".")
      or (name.starts_with("#") and name.ends_with("#"))
      or name.ends_with("~")
  )
}

// Reads each table that has stayed the same for `settle`, and that nobody has open for writing. It
// waits a little for the others, but not forever, or one busy file could hide changes to the rest.
// A file at a source's path is waited for even if it doesn't look like a table yet. If
// it has no headings, it's both unread and unused, until `Audit.identify` decides which.
pub fn read_settled(
  settle: Duration,
  sources: Catalog = Catalog {},
  known: Layouts = Layouts {},
  signed: Map<Text, Signed> = Map(),
) -> Reading {
  for _ in 1..attempts {
    reading = read_once(settle, sources, known, signed)
    if not reading.unread.any(file => file.obstacle is :being_written) { return reading }
  }

  read_once(settle, sources, known, signed)
}

data Listing { files: Map<Text, io.Stat> = Map(), failures: List<Unread> = [] }

fn list() -> Listing {
  var listing = Listing {}
  entries = io.Folder.open_to_read("sources").walk(
    enter: below => not is_ignored(below),
    on_failure: (below, e) => listing.failures.push(failure(below, e)),
  ) catch e {
    if e.reason is not :missing | :not_folder { listing.failures.push(failure("", e)) }
    return listing
  }

  for entry in entries {
    if entry.stat.kind is :folder or is_ignored(entry.name) { continue }
    listing.files[entry.name] = entry.stat
  }

  listing
}

fn failure(path: Str, e: io.Error) -> Unread { Unread { path, obstacle: :failed("{e.reason}") } }

// What one look at a file found.
type Look =
  | table(Table)
  | blocked(Obstacle, legible: Set<Key>)
  | link
  | no_header(is_blank: Bool)  // It could still become a table.
  | other_file(is_blank: Bool)

fn read_once(
  settle: Duration,
  sources: Catalog,
  known: Layouts,
  signed: Map<Text, Signed>,
) -> Reading {
  expected = sources.paths()
  before = list()
  if tasks.sleep(settle) is not :woke { fail io.error("sources", :canceled) }
  var looks = Map<Text, Look>(), fits = Map<Text, Int>()
  for path, stat in before.files {
    looks[path] = match stat.kind {
      :file => look(path, expected.has(path), sources, known, signed, edit fits) catch e {
        Look.blocked(failure(path, e).obstacle, Set())
      }
      :link => :link
      else => :no_header(is_blank: false)
    }
  }

  // What was read counts only if the file is the same on both sides of the wait and the read.
  after = list()
  var reading = Reading { unread: before.failures, fits }
  for unread in after.failures { reading.unread.push_unique(unread) }
  for path, _ in after.files {
    if not before.files.has(path) {
      reading.unread.push(Unread { path, obstacle: :being_written })
    }
  }

  for path, found in take looks {
    has_changed = after.files.get(path) != before.files.get(path)
    reading.add(path, if has_changed { unsettled(found) } else { found })
  }

  reading
}

fn unsettled(take found: Look) -> Look {
  match take found {
    :table(so_far) => :blocked(:being_written, so_far.keys())
    :blocked(_, legible) => :blocked(:being_written, legible)
    :link | :no_header(_) => :blocked(:being_written, Set())
    :other_file(is_blank) => :other_file(is_blank)
  }
}

fn Reading.add(edit self, path: Str, take found: Look) {
  match take found {
    :table(source) => @tables.push(source)
    :blocked(obstacle, legible) => {
      if obstacle is :no_headings(_) { @warn_if_named_as_table(path, false) }
      @unread.push(Unread { path, obstacle, legible })
    }
    :link => @warnings.push(:link(path))
    :no_header(is_blank) | :other_file(is_blank) => @warn_if_named_as_table(path, is_blank)
  }
}

fn Reading.warn_if_named_as_table(edit self, path: Str, is_blank: Bool) {
  name = path.lower_ascii()
  if name.ends_with(".csv") or name.ends_with(".tsv") {
    @warnings.push(:not_a_table(path, is_blank))
  }
}

fn look(
  path: Str,
  is_expected: Bool,
  sources: Catalog,
  known: Layouts,
  signed: Map<Text, Signed>,
  edit fits: Map<Text, Int>,
) -> Look {
  top = io.Folder.open_to_read("sources")
  head = read_head(top.open(path), known.allows_titles())
  fit = fitting.fit(head, known)
  for name in fit.layouts { fits.increment(name) }
  is_table = fit.is_table()
  start = head.first_items(header_bytes)
  is_blank = (encoding.is_blank(start) or encoding.is_blank(start.trim_partial_char()))
    and encoding.is_blank(top.read(path))
  is_too_late = if known.allows_titles() {
    titles.count_whole_lines(head) > max_titles
  } else {
    head.has('\n')
  }

  if not is_table and not is_expected and is_too_late { return :other_file(is_blank) }

  found = if is_table or is_expected {
    parsed(path, top.read(path), is_expected, sources, known, signed)
  } else {
    Look.no_header(is_blank)
  }

  // A writer that has paused leaves the size and the time alone, but Linux knows that it's there.
  // It only tells the file's owner or root, so for anyone else the wait has to do.
  if top.is_open_for_writing(path) == true { unsettled(found) } else { found }
}

// Returns as much of a file as could have its headings. A title may be of any length, so the middle
// of a very long line is left out, or a huge file that isn't text could fill the memory.
fn read_head(file: io.File, allows_titles: Bool) -> List<u8> {
  var piece = read_piece(file, 0), lines = 0

  // The pieces start after any byte order mark, so that it doesn't change where they end.
  var at: Int = encoding.mark_size(piece)
  var head = copy piece[..at]
  if at > 0 { piece = read_piece(file, at) }
  head.extend(piece)
  while allows_titles and piece.size == header_bytes and lines <= max_titles {
    lines += titles.count_whole_lines(piece)
    had_line_break = piece.has('\n')
    at += header_bytes
    piece = read_piece(file, at)
    if had_line_break or piece.has('\n') { head.extend(piece) }
  }

  head
}

fn read_piece(file: io.File, at: Int) -> List<u8> {
  var piece = List.filled(header_bytes, u8(0))
  piece.truncate(file.read_at(at, edit piece))
  piece
}

fn parsed(
  path: Str,
  contents: [u8],
  is_expected: Bool,
  sources: Catalog,
  known: Layouts,
  signed: Map<Text, Signed>,
) -> Look {
  claim if result is :table(whole) { not sorts.has_signed_stray(whole, sources, signed) }

  source = parsing.parse(path, contents, known) catch e {
    return :blocked(:failed(e.reason), e.legible)
  }

  if take source is some(whole) {
    if not sorts.has_signed_stray(whole, sources, signed) {
      traces = sorts.last_traces(whole, sources)
      return :table(Table { ..whole, traces })
    }

    // A sort mustn't pass for a removal. The file still fits its layout, so if a copy stood in for
    // it, as one may with no headings, the next check would count both.
    return :blocked(:failed(lost_headings), whole.keys().union(whole.stray_keys))
  }

  is_blank = encoding.is_blank(contents)
  if is_blank or not is_expected { return :no_header(is_blank) }
  remains = salvage.remains(contents, known, sources.keys_at(path))
  :blocked(:no_headings(remains.has_later_headings), remains.legible)
}
