// How a table writes its quantities or values, and what they have to be multiplied by.
import ./numbers { Number }

// A way to write a decimal mark, and the marks between thousands.
pub table Form  | sample: Str | point: Ascii | thousands: Ascii {
  decimal_comma | "1.234,5"   | ','          | '.'
  decimal_point | "1,234.5"   | '.'          | ','
}

// The standard tables have neither.
pub data Notation { form: Form? = none, times: Number? = none }

// Why a cell gives no number.
pub type Fault = misfit(Form) | not_a_number | product_beyond_limits(times: Number)

pub Fault is Shown {
  fn text(self) -> Text {
    match self {
      :misfit(form) => "isn't written like {form.sample}"
      :not_a_number => "isn't {numbers.rule}"
      :product_beyond_limits(times) => "times {times} isn't {numbers.rule}"
    }
  }
}

pub type Value = number(Number) | faulty(Fault)

pub fn Notation.read(self, cell: Str) -> Value {
  // A cell only gives a number if it fits its form, and then that's multiplied exactly.
  claim if result is :number(value) {
    (if @form is some(form) {
      form.to_plain(cell) is some(plain) and is_product(value, Number.read(plain), @times)
    } else {
      is_product(value, Number.read(cell), @times)
    })
  }

  written = if @form is some(form) {
    Number.read(form.to_plain(cell) else return :faulty(:misfit(form)))
  } else {
    Number.read(cell)
  }

  number = written else return :faulty(:not_a_number)
  times = @times else return :number(number)
  :number(number.times(times) else return :faulty(:product_beyond_limits(times)))
}

spec fn is_product(value: Number, written: Number?, times: Number?) -> Bool {
  written is some(number)
    and value.units * numbers.one == number.units * (times?.units else numbers.one)
}

// Rewrites 1.234,5 as 1234.5, or returns none if the cell doesn't fit the form.
fn Form.to_plain(self, cell: Str) -> Text? {
  sign = if cell.starts_with("-") { "-" } else if cell.starts_with("+") { "+" } else { "" }
  (grouped, after_point) = cell.trim_prefix(sign).cut(@point)
  groups = grouped.split(@thousands).list()
  if groups.size > 1 and not are_thousands(groups) { return none }
  whole = groups.join("")
  fraction = after_point else ""
  digits = whole + fraction
  if digits.is_empty() or not digits.bytes.all(byte => byte.is_digit()) { return none }
  "{sign}{whole}.{fraction}"
}

fn are_thousands(groups: [Str]) -> Bool {
  1 <= groups[0].size <= 3
    and not groups[0].starts_with("0")
    and groups[1..].all(group => group.size == 3)
}
