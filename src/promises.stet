// The brief's two promises about files, which each take two checks to state. Nothing runs this.
import ./audit { Audit, Report }
import ./catalog { Present }
import ./changes { movement_between, same_evidence }
import ./figures { Figures, Row, is_by_id }
import ./readings { Reading }
import ./review { State }
import ./tables { ActivityRow, FactorRow, Key, Table }

// Sorting rows, renaming files or writing the same numbers another way reopens nothing. It leaves
// out a section that relies on one of two sources with just the same ids.
pub fn rearranging_reopens_nothing(
  take audit: Audit,
  first: Reading,
  second: Reading,
  section: Str,
  now: Moment,
) -> ProofOnly<Bool> {
  proved require first.unread.is_empty() and second.unread.is_empty()
  proved require has_tables_of(first, second) and has_tables_of(second, first)
  claim result

  before = audit.check(first, now)
  spec sources = audit.catalog.sources
  spec signed = audit.signed
  spec is_distinct = every at, source in sources {
    if source.sections.has(section) { catalog.is_distinct(sources, at) }
  }

  after = audit.check(second, now)

  was = figures.work_out(first.tables)
  is_now = figures.work_out(second.tables)
  files = files_of(first)
  new_files = files_of(second)
  proof keys_carry_over(first, second, files, new_files)
  prove if is_distinct { catalog.has_every_file(section, sources, new_files) }
  rows = was.section(section).rows
  new_rows = is_now.section(section).rows
  spec reviewed = signed.get(section)?.rows else []
  prove if was.section(section).doubts.is_empty() and is_now.section(section).doubts.is_empty() {
    movement_between(reviewed, rows) == movement_between(reviewed, new_rows)
  } by {
    rows_carry_over(first, second, was, is_now, section)
    rows_carry_over(second, first, is_now, was, section)
    line_up(rows, new_rows)
    moves_as_far(reviewed, rows, new_rows)
  }

  proof_only(
    if is_distinct and shows(before, section, :reviewed) { not shows(after, section, :reopened) }
  )
}

// Losing a file that gave a signed section a row or a factor reopens that section. It leaves out a
// draft, which is a file that repeats another source's rows.
pub fn losing_a_file_reopens(
  take audit: Audit,
  first: Reading,
  second: Reading,
  lost: Size,
  section: Str,
  now: Moment,
) -> ProofOnly<Bool> {
  proved require first.unread.is_empty() and second.unread.is_empty()
  proved require lost < first.tables.size and first.tables.all_distinct(table => table.path)
  proved require every table in second.tables {
    every key: Key {
      not (holds(second, table, key) and holds(first, first.tables[lost], key))
    }
  }

  claim result

  spec is_signed = audit.signed.has(section)
  before = audit.check(first, now)
  file = files_of(first)[lost]
  spec is_used = any finding in before.findings {
    finding.section == section and catalog.is_behind(file.path, finding.rows)
  }

  spec is_draft = any source in audit.catalog.sources {
    not source.is_missing and source.path != file.path and source.keys.has_any(file.keys)
  }

  prove if is_signed and is_used and not is_draft {
    any source in audit.catalog.sources { source.sections.has(section) and source.is_at(file) }
  }

  new_files = files_of(second)
  prove every other in new_files { not other.keys.has_any(file.keys) }
  prove if is_signed and is_used and not is_draft {
    catalog.has_lost_file(section, audit.catalog.sources, new_files)
  }

  after = audit.check(second, now)
  proof_only(if is_signed and is_used and not is_draft { shows(after, section, :reopened) })
}

fn files_of(reading: Reading) -> List<Present> {
  claim are_files_of(result, reading)

  reading.files()
}

spec fn are_files_of(files: [Present], reading: Reading) -> Bool {
  files.size == reading.tables.size and every at, table in reading.tables {
    every key: Key { files[at].keys.has(key) == holds(reading, table, key) }
  }
}

proof fn keys_carry_over(from: Reading, to: Reading, files: [Present], new_files: [Present]) {
  require has_tables_of(to, from), are_files_of(files, from), are_files_of(new_files, to)
  claim every file in files {
    any other in new_files { other.keys == file.keys }
  }

  prove every at in 0..from.tables.size {
    any other in new_files { other.keys == files[at].keys }
  } by {
    if to.tables.find_where(table => is_same_table(to, table, from, from.tables[at]))
        is some(index) {
      prove every key: Key {
        holds(to, to.tables[index], key) == holds(from, from.tables[at], key)
      }

      prove new_files[index].keys == files[at].keys
    }
  }
}

spec fn shows(report: Report, section: Str, state: State) -> Bool {
  any finding in report.findings { finding.section == section and finding.state == state }
}

spec fn holds(reading: Reading, table: Table, key: Key) -> Bool {
  tables.holds(table.activities, table.factors, key) or reading.traces_in(table).has(key)
}

// The reading has each of the other's tables, under any name, with its rows in any order and its
// numbers in any notation.
spec fn has_tables_of(reading: Reading, other: Reading) -> Bool {
  every wanted in other.tables {
    any table in reading.tables { is_same_table(reading, table, other, wanted) }
  }
}

spec fn is_same_table(
  reading: Reading,
  table: Table,
  other_reading: Reading,
  other: Table,
) -> Bool {
  reading.traces_in(table) == other_reading.traces_in(other)
    and has_rows_of(table, other)
    and has_rows_of(other, table)
}

spec fn has_rows_of(table: Table, other: Table) -> Bool {
  (every row in other.activities {
    any each in table.activities {
      each == ActivityRow {
        ..row,
        line: each.line,
        quantity: each.quantity,
        notation: each.notation,
      } and each.notation.read(each.quantity) == row.notation.read(row.quantity)
    }
  })
    and every row in other.factors {
      any each in table.factors {
        each == FactorRow {
          ..row,
          line: each.line,
          kg_per_unit: each.kg_per_unit,
          notation: each.notation,
        } and each.notation.read(each.kg_per_unit) == row.notation.read(row.kg_per_unit)
      }
    }
}

spec fn is_same_row(a: Row, b: Row) -> Bool {
  a.id == b.id
    and a.quantity == b.quantity
    and a.unit == b.unit
    and a.factor == b.factor
    and a.kg_per_unit == b.kg_per_unit
}

spec fn are_among(rows: [Row], others: [Row]) -> Bool {
  every row in rows {
    any other in others { is_same_row(row, other) }
  }
}

proof fn rows_carry_over(
  from: Reading,
  to: Reading,
  before: Figures,
  after: Figures,
  section: Str,
) {
  require has_tables_of(to, from), before.matches(from.tables), after.matches(to.tables)
  require after.section(section).doubts.is_empty()
  claim are_among(before.section(section).rows, after.section(section).rows)

  // The row's cells and its factor are both still in the tables. These steps keep the search short.
  prove every row in before.section(section).rows {
    any other in after.section(section).rows { is_same_row(row, other) }
  } by {
    prove row.is_traced(section, from.tables)
    prove any table in to.tables {
      any activity in table.activities { activity.section == section and row.has_cells(activity) }
    }

    prove any table in to.tables {
      any factor in table.factors {
        factor.name == row.factor
          and factor.notation.read(factor.kg_per_unit) == :number(row.kg_per_unit)
      }
    }
  }
}

proof fn line_up(a: [Row], b: [Row]) {
  require is_by_id(a), is_by_id(b), are_among(a, b), are_among(b, a)
  claim same_evidence(a, b)

  same_members_sorted(a.map(row => row.id), b.map(row => row.id), (x, y) => x < y)
}

proof fn moves_as_far(reviewed: [Row], a: [Row], b: [Row]) {
  require same_evidence(a, b)
  claim movement_between(reviewed, a) == movement_between(reviewed, b)

  prove every was in reviewed {
    a.find_where(row => row.id == was.id) == b.find_where(row => row.id == was.id)
  }
}
