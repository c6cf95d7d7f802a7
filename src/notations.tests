import ./helpers { number }

// Rewrites a cell that's given in the form 1,234.5.
fn Form.write(self, cell: Str) -> Text {
  if self == :decimal_point { return cell }
  cell.replace(",", "_").replace(".", ",").replace("_", ".")
}

fn Form.read(self, cell: Str) -> Value { Notation { form: self }.read(@write(cell)) }

test "marks between thousands are optional" {
  (cell, plain) = each(
    ("1,234.5", "1234.5"),
    ("1234.5", "1234.5"),
    ("-12,345,678", "-12345678"),
    ("+100,000.", "100000"),
    ("1.234", "1.234"),
    ("-.5", "-0.5"),
    ("007", "7"),
  )
  expect each(Form.all).read(cell) == :number(number(plain))
}

test "a number that doesn't fit its form is never guessed at" {
  form = each(Form.all)
  for cell in [
    "12,5", "1,2345", "1234,567", "1,23,456", "0,123", "-01,234", ",123", "1,", "1,,234",
  ] {
    expect form.read(cell) == :faulty(:misfit(form))
  }

  for cell in ["1.234,5", "1.2.3", "1e3", "1.5E-05", "1,2e3", "1 234", "", "-", ".", "-+1", "n/a"] {
    expect form.read(cell) == :faulty(:misfit(form))
  }
}

test "a number that fits its form still has to be within the limits" {
  cell = each("1,000,000,000,000", "0.0000000000000000001")
  expect each(Form.all).read(cell) == :faulty(:not_a_number)
}

type Symbol = zero | seven | three_digits | point | comma | minus | exponent
type Symbols = List<Symbol> where it.size <= 7

test "a cell with marks is read just if it has them where a spreadsheet puts them" (
  symbols: Symbols,
) {
  cell = symbols.map(symbol => ["0", "7", "250", ".", ",", "-", "e"][Int(symbol)]).join("")
  bare = cell.replace(",", "")
  whole = cell.trim_prefix("-").cut('.').0
  is_grouped = cell.count(",") == whole.count(",")
    and whole.replace(",", "").parse_digits(10).map(value => Int(value).with_commas()) == whole
  expected = if cell.has('e') or (cell.has(',') and not is_grouped) {
    none
  } else {
    Number.read(bare)
  }

  found: Number? = if each(Form.all).read(cell) is :number(value) { value } else { none }
  expect found == expected
}

fn product(cell: Str, times: Str) -> Value { Notation { times: number(times) }.read(cell) }

test "a product is exact, or else there's none" {
  expect product("12.345", "1000") == :number(number("12345"))
  expect product("-1e-9", "0.000000001") == :number(number("-1e-18"))
  expect product("999999999.999", "1000") == :number(number("999999999999"))
  (cell, times) = each(("1e9", "1000"), ("-1e9", "1000"), ("1e-18", "1.5"), ("9e11", "9e11"))
  expect product(cell, times) == :faulty(:product_beyond_limits(number(times)))
  expect product("1e12", "0.001") == :faulty(:not_a_number)
}
