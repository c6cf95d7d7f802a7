// Turns the options of the `layout` command into a layout, and a layout back into those options.
import cli
import error
import shlex
import ./layouts { Field, Layout, Separator }
import ./notations { Form, Notation }
import ./numbers { Number }

pub type Name = Text where not it.is_blank(), "can't be blank"

pub data LayoutOptions {
  by: Name,             // who is making the change
  remove: Bool,         // remove the layout
  titles: Bool,         // allow up to 20 title lines above the headings
  separator: Text?,     // what's between the cells: , (the default), ; or tab
  numbers: Text?,       // how the numbers are written: 1.234,5 or 1,234.5
  id: List<Name>,       // the heading of an activity's id
  section: List<Name>,  // the heading of its section, or =WORD for every row
  quantity: Name?,      // the heading of its quantity
  factor: List<Name>,   // the heading of the factor's name, or =WORD for every activity
  value: Name?,         // the heading of a factor's value, in kg CO2e per unit
  unit: Name?,          // the heading of the unit, or =WORD for every row
  times: Text?,         // multiply each quantity or value by this
  total: Name?,         // what a total line has for its id, section or factor
}

pub LayoutOptions is cli.Cli {
  by as "--by WHO",
  separator as "--separator SEPARATOR",
  numbers as "--numbers FORM",
  id as "--id HEADING",
  section as "--section HEADING",
  quantity as "--quantity HEADING",
  factor as "--factor HEADING",
  value as "--value HEADING",
  unit as "--unit HEADING",
  times as "--times N",
  total as "--total WORD"
}

// Returns none for --remove, and fails if an option is missing or two of them clash.
pub fn LayoutOptions.layout(self) -> Layout? {
  if @remove {
    if @given().first() is some(option) { fail error.other("--remove can't go with {option}") }
    return none
  }

  var layout = if @value is some(value) { @factor_layout(value) } else { @activity_layout() }
  layout.allows_titles = @titles
  if @separator is some(word) {
    layout.separator = Separator.all.first_where(each => each.word == word)
      else fail error.other("--separator has to be , or ; or tab")
  }

  if @numbers is some(sample) {
    layout.notation.form = Form.all.first_where(form => form.sample == sample)
      else fail error.other("--numbers has to be 1.234,5 or 1,234.5")
  }

  if @unit is some(unit) { layout.unit = columns_or_word("--unit", [unit]) }
  if @times is some(times) {
    if @unit is not none and layout.unit is :columns(_) {
      fail error.other("--times can't go with a --unit column, only with a word, as in --unit =kWh")
    }

    layout.notation.times =
      multiplier(times) else fail error.other("--times has to be above 0, and {numbers.rule}")
  }

  layout
}

fn LayoutOptions.given(self) -> List<Text> {
  [
    ("--titles", @titles),
    ("--separator", @separator is not none),
    ("--numbers", @numbers is not none),
    ("--id", not @id.is_empty()),
    ("--section", not @section.is_empty()),
    ("--quantity", @quantity is not none),
    ("--factor", not @factor.is_empty()),
    ("--value", @value is not none),
    ("--unit", @unit is not none),
    ("--times", @times is not none),
    ("--total", @total is not none),
  ].filter_map(((option, is_given)) => if is_given { Text(option) } else { none })
}

fn LayoutOptions.activity_layout(self) -> Layout {
  given = @given()
  missing = ["--id", "--section", "--quantity", "--factor"].filter(option => not given.has(option))
  if not missing.is_empty() {
    fail error.other(
      "an activity layout needs {missing.join(" and ")}, and a factor layout needs --value"
    )
  }

  Layout {
    kind: :activity,
    id: columns("--id", @id),
    section: columns_or_word("--section", @section),
    factor: columns_or_word("--factor", @factor),
    amount: columns("--quantity", [@quantity else panic("it isn't missing")]),
    total: @total.map(word => Text(word.trim())),
  }
}

fn LayoutOptions.factor_layout(self, value: Name) -> Layout {
  for option in @given() {
    if option is "--id" | "--section" | "--quantity" | "--total" {
      fail error.other("--value is for a factor layout, and can't go with {option}")
    }
  }

  if @factor.is_empty() { fail error.other("a factor layout needs --factor") }
  Layout {
    kind: :factors,
    factor: columns("a factor layout's --factor", @factor),
    amount: columns("--value", [value]),
  }
}

fn columns(option: Str, headings: [Name]) -> Field {
  if headings.any(heading => heading.starts_with("=")) {
    fail error.other("{option} has to be a heading, and can't be a fixed word")
  }

  :columns(headings.map(heading => Text(heading)))
}

fn columns_or_word(option: Str, values: [Name]) -> Field {
  if not values.any(value => value.starts_with("=")) { return columns(option, values) }
  [only] = values else fail error.other("{option} can't be repeated if it's a fixed word")
  word = only.trim_prefix("=").trim()
  if word.is_blank() { fail error.other("{option} needs a word after its =") }
  :fixed(word)
}

fn multiplier(text: Str) -> Number? {
  number = try Number.read(text)
  if number.units > 0 { number } else { none }
}

// The options that would make this layout again, as they'd be typed in a shell.
pub fn text(layout: Layout) -> Text {
  var options = List<Text>()
  if layout.allows_titles { options.push("--titles") }
  if layout.separator != :comma { options.push(typed("--separator", layout.separator.word)) }
  if layout.notation.form is some(form) { options.push(typed("--numbers", form.sample)) }
  options += typed_field("--id", layout.id) + typed_field("--section", layout.section)
  options += match layout.kind {
    :activity => typed_field("--quantity", layout.amount) + typed_field("--factor", layout.factor)
    :factors => typed_field("--factor", layout.factor) + typed_field("--value", layout.amount)
  }

  options += typed_field("--unit", layout.unit)
  if layout.notation.times is some(times) { options.push(typed("--times", "{times}")) }
  if layout.total is some(word) { options.push(typed("--total", word)) }
  options.join(" ")
}

fn typed_field(option: Str, field: Field) -> List<Text> {
  match field {
    :columns(headings) => headings.map(heading => typed(option, heading))
    :fixed(word) => ["{option} ={quoted(word)}"]
  }
}

// A value that begins with a dash would be taken for another option, unless it's joined to its own.
fn typed(option: Str, value: Str) -> Text {
  if value.starts_with("-") { "{option}={quoted(value)}" } else { "{option} {quoted(value)}" }
}

// A spreadsheet's heading may have a line break in it. That can't be printed, so it's escaped.
pub fn quoted(word: Str) -> Text {
  if not word.char_list().any(char => char.is_unsafe_to_print()) { return shlex.quote(word) }
  var escaped = ""
  for char in word.chars {
    if char.is_unsafe_to_print() or char is '\'' | '\\' {
      for byte in "{char}".bytes { escaped.add(`\x` + Int(byte).hex(2)) }
    } else {
      escaped.push_char(char)
    }
  }

  "$'{escaped}'"
}
