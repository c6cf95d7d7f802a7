// Exact decimal numbers, and the one place where emissions are rounded to whole grams.

const places = 18  // Spreadsheets export computed cells with 15 significant digits.
pub const one: i128 = 1_000_000_000_000_000_000
const trillion: i128 = 1_000_000_000_000 * one

// A quantity's units times a factor's units, in kilograms, count this many to the gram.
const product_units_per_gram: i128 = one * one / 1000

// A number as a count of 10^-18. The range leaves an i128 room to add up any table's grams.
pub type Units = i128 where -trillion < it < trillion
pub data Number { units: Units }

pub const rule = "a plain number under a trillion, with at most 18 decimal places"

const max_row_grams: i128 = 1_000_000_000_000_000_000_000_000_000
pub type RowGrams = i128 where -max_row_grams <= it <= max_row_grams

pub Number is Shown, FromText {
  fn text(self) -> Text {
    sign = if @units < 0 { "-" } else { "" }
    whole = @units.abs() / one
    var fraction = Int(@units.abs() % one).zero_pad(places)
    while fraction.ends_with("0") { _ = fraction.pop() }
    if fraction.is_empty() { "{sign}{whole}" } else { "{sign}{whole}.{fraction}" }
  }

  // Reads 12, -0.5 or 1.5E-05. A number that would have to be rounded is none.
  fn read(text: Str) -> Number? {
    (mantissa, exponent_text) = if text.has('E') { text.cut('E') } else { text.cut('e') }
    exponent = try i16.of(try (exponent_text else "0").to_int())
    is_negative = mantissa.starts_with("-")
    unsigned = if is_negative { mantissa.trim_prefix("-") } else { mantissa.trim_prefix("+") }
    (whole, after_point) = unsigned.cut('.')
    fraction = after_point else ""
    units = try scaled(whole + fraction, places + Int(exponent) - fraction.size)
    Number { units: try Units.of(if is_negative { -units } else { units }) }
  }
}

// Returns digits × 10^power, if that's a whole number that fits.
fn scaled(digits: Str, power: Int) -> i128? {
  if digits.is_empty() or not digits.bytes.all(byte => byte.is_digit()) { return none }
  var value: i128 = 0
  for at, digit in digits.bytes {
    if at < digits.size + power {
      value = try (try value.checked_mul(10)).checked_add(digit - '0')
    } else if digit != '0' {
      return none
    }
  }

  if value == 0 { return 0 }
  for _ in 0..max(power, 0) { value = try value.checked_mul(10) }
  value
}

// Returns none if the product is too large, or would have to be rounded.
pub fn Number.times(self, other: Number) -> Number? {
  spec exact = @units * other.units
  claim if result is some(product) { product.units * one == exact }
  claim if exact % one == 0 and -trillion * one < exact < trillion * one { result is not none }

  units = try @units.mul_div(other.units, one, :floor)
  if @units.mul_div(other.units, one, :ceiling) != units { return none }
  Number { units: try Units.of(units) }
}

// Multiplies a quantity by a factor in kilograms per unit. A half gram rounds away from zero.
pub fn grams(quantity: Number, kg_per_unit: Number) -> RowGrams {
  // The result is within half a gram of the exact product.
  claim -product_units_per_gram
    <= 2 * (result * product_units_per_gram - quantity.units * kg_per_unit.units)
    <= product_units_per_gram
  claim never panics

  prove -trillion * trillion <= quantity.units * kg_per_unit.units <= trillion * trillion
  quantity.units.mul_div(kg_per_unit.units, product_units_per_gram, :half_up)
    else panic("the ranges keep the product inside an i128")
}

// Writes grams as kilograms, with every gram shown, as in 1,234.500.
pub fn kg_text(amount: i128) -> Text {
  var thousands = amount.abs() / 1000, text = ".{Int(amount.abs() % 1000).zero_pad(3)}"
  while thousands >= 1000 {
    text = ",{Int(thousands % 1000).zero_pad(3)}{text}"
    thousands /= 1000
  }

  if amount < 0 { "-{thousands}{text}" } else { "{thousands}{text}" }
}

pub fn signed_kg_text(amount: i128) -> Text {
  if amount > 0 { "+{kg_text(amount)}" } else { kg_text(amount) }
}
