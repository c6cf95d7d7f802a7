import ./helpers { number }

test "numbers are read as spreadsheets write them" {
  expect "{number("12.50")}" == "12.5"
  expect "{number("-.5")}" == "-0.5"
  expect "{number("+100.")}" == "100"
  expect "{number("1.5E-05")}" == "0.000015"
  expect "{number("2e+3")}" == "2000"
  expect "{number("333.333333333333")}" == "333.333333333333"
  expect "{number("1.0000000000000000000000000000000000000000000")}" == "1"
  expect "{number("999999999999.999999999999999999")}" == "999999999999.999999999999999999"
}

test "a number is never guessed at or rounded" {
  expect Number.read(each("", ".", "-", "--1", "-+1", "1,200", "1.2.3", "1e", "n/a")) is none
  expect Number.read(each("1e12", "-1000000000000", "1e-19", "1e999", "1e99999")) is none
}

test "a number reads back from its text" (value: Number) { expect Number.read("{value}") == value }

test "grams are rounded once, and a refund cancels its purchase" {
  expect grams(number("1000"), number("2.68")) == 2_680_000
  expect grams(number("1"), number("0.000499999999999999")) == 0
  expect grams(number("1"), number("0.0005")) == 1
  expect grams(number("-1"), number("0.0005")) == -1
  largest = number("999999999999.999999999999999999")
  expect grams(largest, largest) == max_row_grams
}

expect kg_text(0) == "0.000"
expect kg_text(-5) == "-0.005"
expect kg_text(1_002_003_040) == "1,002,003.040"
expect signed_kg_text(1000) == "+1.000"
