// Says what the files in sources/ mean for the audit: which give figures, which may hold evidence
// that can't be read, and which only get a warning.
import ./catalog { Catalog, Present, present }
import ./findings { Signed }
import ./folder { Content, Snapshot }
import ./layouts { Layouts }
import ./salvage
import ./sorts
import ./tables { Key, Table }
import ./warnings { Warning }

pub type Obstacle =
  | being_written
  | failed(Text)
  // It's where a source was, and isn't blank or a table. The source may yet be found elsewhere.
  | lost_headings(are_in_later_row: Bool)
  // It's a source that has been sorted, which mustn't pass for a removal. It still fits its layout,
  // so no copy may stand in for it, or the next check would count both.
  | signed_row_above_headings

// A file or folder that may hold evidence, and couldn't be read. The path "" is sources/ itself.
// Any rows that are `legible` give no figures, but they show which source it could be.
pub data Unread { path: Text, obstacle: Obstacle, legible: Set<Key> = Set() }

pub fn Unread.covers(self, path: Str) -> Bool {
  @path.is_empty() or path == @path or (path.starts_with(@path) and path.get(@path.size) == '/')
}

pub fn Unread.has_lost_headings(self) -> Bool { @obstacle is :lost_headings(_) }

pub Unread is Shown {
  fn text(self) -> Text {
    name = if @path.is_empty() { "sources/" } else { @path }
    match @obstacle {
      :being_written => "{name} is being written"
      :failed(reason) => "{name} can't be read: {reason}"
      :lost_headings(_) | :signed_row_above_headings =>
        "{name} can't be read: its first row isn't the headings"
    }
  }
}

// `warnings` names the files that look like evidence, but aren't used.
pub data Reading {
  tables: List<Table> = [],
  unread: List<Unread> = [],
  warnings: List<Warning> = [],
  fits: Map<Text, Int> = Map(),  // how many files fit each layout, whether or not they can be read

  // By path, the strays that show which source a table is, if none of its other rows does.
  traces: Map<Text, Set<Key>> = Map(),
}

const no_traces = Set<Key>()

pub fn Reading.traces_in(self, table: Table) -> read Set<Key> {
  @traces.get(table.path) else no_traces
}

// The files among which the sources are looked for.
pub fn Reading.files(self) -> List<Present> {
  @tables.map(table => present(table, @traces_in(table)))
}

// A file that has lost its headings is both unread and unused, until `Audit.identify` decides
// which.
pub fn interpret(
  take snapshot: Snapshot,
  layouts: Layouts,
  catalog: Catalog,
  signed: Map<Text, Signed>,
) -> Reading {
  claim every table in result.tables { not sorts.has_signed_stray(table, catalog, signed) }

  var reading = Reading { fits: snapshot.fits }
  for entry in take snapshot.entries {
    role = role_of(entry.path, take entry.content, layouts, catalog, signed)
    reading.add(entry.path, if entry.is_being_written { unsettled(role) } else { role })
  }

  reading.traces = sorts.last_traces(reading.tables, catalog)
  reading
}

// The part that one file plays in a reading.
type Role = table(Table) | unread(Obstacle, legible: Set<Key>) | link | unused(is_blank: Bool)

fn role_of(
  path: Str,
  take content: Content,
  layouts: Layouts,
  catalog: Catalog,
  signed: Map<Text, Signed>,
) -> Role {
  match take content {
    :table(table) => if sorts.has_signed_stray(table, catalog, signed) {
      :unread(:signed_row_above_headings, table.keys().union(table.stray_keys))
    } else {
      :table(table)
    }
    :unreadable(reason, legible) => :unread(:failed(reason), legible)
    :link => :link
    :no_longer_a_table(bytes) => {
      remains = salvage.remains(bytes, layouts, catalog.keys_at(path))
      :unread(:lost_headings(remains.has_later_headings), remains.legible)
    }
    :not_yet_a_table(is_blank) | :never_a_table(is_blank) => :unused(is_blank)
  }
}

// Whatever else is wrong with a file that's being written may pass. It shows the rows it has so
// far.
fn unsettled(take role: Role) -> Role {
  match take role {
    :table(so_far) => :unread(:being_written, so_far.keys())
    :unread(_, legible) => :unread(:being_written, legible)
    :link | :unused(_) => :unread(:being_written, Set())
  }
}

fn Reading.add(edit self, path: Str, take role: Role) {
  match take role {
    :table(table) => @tables.push(table)
    :unread(obstacle, legible) => {
      if obstacle is :lost_headings(_) { @warn_if_named_as_table(path, false) }
      @unread.push(Unread { path, obstacle, legible })
    }
    :link => @warnings.push(:link(path))
    :unused(is_blank) => @warn_if_named_as_table(path, is_blank)
  }
}

fn Reading.warn_if_named_as_table(edit self, path: Str, is_blank: Bool) {
  name = path.lower_ascii()
  if name.ends_with(".csv") or name.ends_with(".tsv") {
    @warnings.push(:not_a_table(path, is_blank))
  }
}
