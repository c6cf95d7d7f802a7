// Joins each activity row to its factor, and groups the rows by section.
import codec
import json { Json }
import sha256
import ./numbers { Number, RowGrams }
import ./tables { ActivityRow, FactorRow, Key, Table }
import ./warnings { Warning }

pub data Place { path: Text, line: Int }

pub Place is Json

pub Place is Shown {
  fn text(self) -> Text { "{@path}:{@line}" }
}

// A row with its factor looked up. Its section and id identify it, wherever it's stored.
pub data Row {
  id: Text,
  quantity: Number,
  unit: Text,
  factor: Text,
  kg_per_unit: Number,
  place: Place,
  factor_place: Place,
}

pub fn Row.grams(self) -> RowGrams { numbers.grams(@quantity, @kg_per_unit) }

pub spec fn is_by_id(rows: [Row]) -> Bool {
  every j in 0..rows.size {
    every i in 0..j { rows[i].id < rows[j].id }
  }
}

// The key is one of the section's rows, or a factor that these rows name. A row needn't be among
// them, since a section relies on those that came after its sign-off too.
pub spec fn is_used(key: Key, section: Str, rows: [Row]) -> Bool {
  match key {
    :row(owner, _) => owner == section
    :factor(name) => any row in rows { row.factor == name }
  }
}

pub fn total(rows: [Row]) -> i128 {
  claim result == rows.sum(row => row.grams())

  var grams: i128 = 0
  for row in rows { grams += row.grams() }
  grams
}

// Identifies what an auditor saw. It leaves out where the rows are, so it survives a sort or a
// rename.
pub fn fingerprint(rows: [Row]) -> Text {
  var hash = sha256.Sha256.new()
  for row in rows {
    hash.add(json.encode((row.id, row.quantity, row.unit, row.factor, row.kg_per_unit)))
  }

  codec.hex(hash.digest()[..12])
}

// `rows` is sorted by id. Each row that has no figure is left out, and `doubts` says why.
pub data Section { rows: List<Row> = [], doubts: List<Text> = [] }

// `warnings` has the problems that belong to no section.
pub data Figures { sections: Map<Text, Section> = Map(), warnings: List<Warning> = [] }

const no_rows = Section {}

pub fn Figures.section(self, name: Str) -> read Section { @sections.get(name) else no_rows }

data PlacedFactor { place: Place, row: FactorRow }
data NoFigure { reason: Text }

pub spec fn Row.has_cells(self, activity: ActivityRow) -> Bool {
  @id == activity.id
    and activity.notation.read(activity.quantity) == :number(@quantity)
    and @unit == activity.unit
    and @factor == activity.factor
}

// The row and its factor are at the places that it gives, and no table has another value for that
// factor.
pub spec fn Row.is_traced(self, section: Str, tables: [Table]) -> Bool {
  (any table in tables {
    any activity in table.activities {
      activity.section == section
        and not section.is_empty()
        and @has_cells(activity)
        and @place.path == table.path
        and @place.line == activity.line
    }
  })
    and (any table in tables {
      any factor in table.factors {
        factor.name == @factor
          and @factor_place.path == table.path
          and @factor_place.line == factor.line
      }
    })
    and every table in tables {
      every factor in table.factors {
        if factor.name == @factor {
          factor.notation.read(factor.kg_per_unit) == :number(@kg_per_unit)
        }
      }
    }
}

// The row is counted, or else its section is in doubt.
pub spec fn Figures.accounts_for(self, activity: ActivityRow) -> Bool {
  activity.section.is_empty()
    or @sections.get(activity.section) is some(section)
      and (not section.doubts.is_empty() or any row in section.rows { row.has_cells(activity) })
}

// No figure is made up, and no row is silently dropped.
pub spec fn Figures.matches(self, tables: [Table]) -> Bool {
  (every name, section in @sections {
    every row in section.rows { row.is_traced(name, tables) }
  })
    and every table in tables {
      every activity in table.activities { @accounts_for(activity) }
    }
}

// Each of the rows that has a factor and no section is left out, by its file and line.
pub spec fn are_flagged(path: Str, rows: [ActivityRow], found: [Warning]) -> Bool {
  every row in rows {
    if row.section.is_empty() and not row.factor.is_empty() {
      any warning in found {
        warning is :no_section(file, line, true) and file == path and line == row.line
      }
    }
  }
}

// So is each row that's above the headings.
pub spec fn are_strays_flagged(path: Str, lines: [Int], found: [Warning]) -> Bool {
  every stray in lines {
    any warning in found {
      warning is :above_headings(file, line) and file == path and line == stray
    }
  }
}

pub fn work_out(tables: [Table]) -> Figures {
  claim every _, section in result.sections { is_by_id(section.rows) }
  claim result.matches(tables)
  claim every table in tables { are_flagged(table.path, table.activities, result.warnings) }
  claim every table in tables {
    are_strays_flagged(table.path, table.stray_lines, result.warnings)
  }

  var figures = collect(tables)
  for _, edit section in figures.sections { sort_by_id(edit section.rows) }
  figures
}

fn sort_by_id(edit rows: List<Row>) {
  proved require rows.all_distinct(row => row.id)
  claim is_by_id(rows) and is_permutation(rows, old rows)

  rows.sort_with((a, b) => a.id < b.id)
}

fn collect(tables: [Table]) -> Figures {
  claim every _, section in result.sections { section.rows.all_distinct(row => row.id) }
  claim result.matches(tables)
  claim every table in tables { are_flagged(table.path, table.activities, result.warnings) }
  claim every table in tables {
    are_strays_flagged(table.path, table.stray_lines, result.warnings)
  }

  factors = index_factors(tables)
  id_counts = count_ids(tables)
  var figures = Figures {}
  for done, table in tables {
    invariant every name, section in figures.sections {
      every row in section.rows { row.is_traced(name, tables) }
    }

    for line in table.stray_lines { figures.warnings.push(:above_headings(table.path, line)) }
    for at, activity in table.activities {
      invariant every name, section in figures.sections {
        every row in section.rows { row.is_traced(name, tables) }
      }

      invariant every earlier in tables[..done] {
        every each in earlier.activities { figures.accounts_for(each) }
      }

      invariant every each in table.activities[..at] { figures.accounts_for(each) }
      invariant every earlier in tables[..done] {
        are_flagged(earlier.path, earlier.activities, figures.warnings)
      }

      invariant are_flagged(table.path, table.activities[..at], figures.warnings)
      invariant every name, section in figures.sections {
        every row in section.rows {
          id_count(tables[..done], name, row.id) + repeats(table.activities[..at], name, row.id)
            >= 1
        }
      }

      place = Place { path: table.path, line: activity.line }
      if activity.section.is_empty() {
        figures.warnings.push(:no_section(place.path, place.line, not activity.factor.is_empty()))
        continue
      }

      prove id_count(tables, activity.section, activity.id)
        > id_count(tables[..done], activity.section, activity.id)
          + repeats(table.activities[..at], activity.section, activity.id)
      edit section = figures.sections.get_or_insert(activity.section, Section {})
      is_unique = id_counts[(activity.section, activity.id)] == 1
      row = resolve(activity, place, is_unique, factors) catch e {
        section.doubts.push("{place}: {e.reason}")
        continue
      }

      prove row.has_cells(activity)
      prove row.is_traced(activity.section, tables)
      section.rows.push(row)
    }
  }

  figures
}

spec fn is_listed(factors: Map<Text, List<PlacedFactor>>, row: FactorRow) -> Bool {
  factors.get(row.name) is some(listed) and any factor in listed { factor.row == row }
}

spec fn is_found_in(factor: PlacedFactor, tables: [Table]) -> Bool {
  factor.place.line == factor.row.line and any table in tables {
    table.path == factor.place.path and table.factors.has(factor.row)
  }
}

fn index_factors(tables: [Table]) -> Map<Text, List<PlacedFactor>> {
  claim every table in tables {
    every row in table.factors { is_listed(result, row) }
  }

  claim every name, listed in result {
    every factor in listed { factor.row.name == name and is_found_in(factor, tables) }
  }

  var factors = Map<Text, List<PlacedFactor>>()
  for done, table in tables {
    invariant every earlier in tables[..done] {
      every row in earlier.factors { is_listed(factors, row) }
    }

    invariant every name, listed in factors {
      every factor in listed { factor.row.name == name and is_found_in(factor, tables) }
    }

    for at, row in table.factors {
      invariant every earlier in tables[..done] {
        every each in earlier.factors { is_listed(factors, each) }
      }

      invariant every each in table.factors[..at] { is_listed(factors, each) }
      invariant every name, listed in factors {
        every factor in listed { factor.row.name == name and is_found_in(factor, tables) }
      }

      place = Place { path: table.path, line: row.line }
      factors.get_or_insert(row.name, []).push(PlacedFactor { place, row })
    }
  }

  factors
}

spec fn repeats(rows: [ActivityRow], section: Str, id: Str) -> Int {
  rows.count(row => row.section == section and row.id == id)
}

spec fn id_count(tables: [Table], section: Str, id: Str) -> Int {
  claim result >= 0

  tables.sum(table => repeats(table.activities, section, id))
}

fn count_ids(tables: [Table]) -> Map<(Text, Text), Int> {
  claim every key: (Text, Text) {
    (result.get(key) else 0) == min(id_count(tables, key.0, key.1), Int.max_value())
  }

  var counts = Map<(Text, Text), Int>()
  for done, table in tables {
    for at, row in table.activities {
      invariant every key: (Text, Text) {
        (counts.get(key) else 0) == min(
          id_count(tables[..done], key.0, key.1) + repeats(table.activities[..at], key.0, key.1),
          Int.max_value(),
        )
      }

      counts.increment((row.section, row.id))
    }
  }

  counts
}

// Where two rows have the same id or factor name, neither is used. Choosing one would make the
// figures depend on the order of the rows and the names of the files.
fn resolve(
  row: ActivityRow,
  place: Place,
  is_unique: Bool,
  factors: Map<Text, List<PlacedFactor>>,
) -> Row {
  claim if succeeds {
    is_unique
      and result.has_cells(row)
      and result.place == place
      and factors.get(row.factor) is some(listed)
      and listed.size == 1
      and result.factor_place == listed[0].place
      and listed[0].row.notation.read(listed[0].row.kg_per_unit) == :number(result.kg_per_unit)
  }

  if row.id.is_empty() { fail NoFigure { reason: "the row has no id" } }
  if not is_unique {
    fail NoFigure { reason: "another row of the section has the id {row.id}" }
  }

  if row.factor.is_empty() { fail NoFigure { reason: "the row has no factor" } }
  quantity = match row.notation.read(row.quantity) {
    :number(number) => number
    :faulty(fault) => fail NoFigure { reason: "the quantity \"{row.quantity}\" {fault}" }
  }

  candidates = factors.get(row.factor)
    else fail NoFigure { reason: "no table has the factor {row.factor}" }
  factor = candidates[0]
  if candidates.get(1) is some(second) {
    fail NoFigure { reason: "the factor {row.factor} is at both {factor.place} and {second.place}" }
  }

  kg_per_unit = match factor.row.notation.read(factor.row.kg_per_unit) {
    :number(number) => number
    :faulty(:not_a_number) => fail NoFigure {
      reason: "the factor at {factor.place} isn't {numbers.rule}",
    }
    :faulty(fault) => fail NoFigure {
      reason: "the factor at {factor.place} can't be used: the value \"{factor.row.kg_per_unit}\" {fault}",
    }
  }

  if not units_agree(row.unit, factor.row.unit) {
    fail NoFigure {
      reason: "the quantity is in {row.unit}, but the factor at {factor.place} is per {factor.row.unit}",
    }
  }

  Row {
    id: row.id,
    quantity,
    unit: row.unit,
    factor: row.factor,
    kg_per_unit,
    place,
    factor_place: factor.place,
  }
}

// Case matters, since a MWh isn't a mWh.
fn units_agree(a: Str, b: Str) -> Bool { a.is_empty() or b.is_empty() or a == b }
