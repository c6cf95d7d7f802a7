import ./helpers { activity_table, factor_table }

fn rows(activities: Str, factors: Str = "diesel,L,2\npetrol,L,3\n") -> List<Row> {
  found = figures.work_out([activity_table("fuel", activities), factor_table("factors", factors)])
  found.sections.get("S")?.rows else []
}

test "a difference is split into its four causes" {
  explanation = explain(
    rows("1,S,10,L,diesel\n2,S,5,L,diesel\n3,S,1,L,petrol"),
    rows("4,S,7,L,petrol\n3,S,1,L,petrol\n1,S,12,L,diesel", "diesel,L,2.5\npetrol,L,3"),
  )
  expect explanation.parts
    == Parts { quantity: 4000, factor: 6000, added: 21_000, removed: -10_000 }
  expect explanation.reviewed == 33_000 and explanation.current == 54_000
  expect explanation.movement == 41_000 and explanation.changes.size == 3
}

test "an increase and a decrease don't hide each other" {
  between_rows =
    explain(rows("1,S,10,L,diesel\n2,S,10,L,diesel"), rows("1,S,15,L,diesel\n2,S,5,L,diesel"))
  expect between_rows.parts == Parts {} and between_rows.movement == 20_000

  in_one_row = explain(rows("1,S,30,L,diesel"), rows("1,S,20,L,petrol"))
  expect in_one_row.parts == Parts { quantity: -20_000, factor: 20_000 }
  expect in_one_row.movement == 40_000
}

type Small = Int where 0 <= it <= 11
data Entry { quantity: i16, factor: i16 }

// Quantities are in hundredths and factors in tenths of a gram, so most rows have to be rounded.
fn rows_of(entries: Map<Small, Entry>) -> List<Row> {
  rows(
    entries.map((id, entry) => "{id},S,{entry.quantity}e-2,L,f{id}\n").join(""),
    entries.map((id, entry) => "f{id},L,{entry.factor}e-4\n").join(""),
  )
}

fn model_grams(quantity: Int, factor: Int) -> Int {
  product = quantity * factor
  product.sign() * ((product.abs() + 500) / 1000)
}

test "matches a model that looks at each id by itself" (
  before: Map<Small, Entry>,
  after: Map<Small, Entry>,
) {
  var expected = Parts {}, movement = 0
  for id, was in before {
    reviewed = model_grams(was.quantity, was.factor)
    if after.get(id) is some(now) {
      by_quantity = model_grams(now.quantity, was.factor) - reviewed
      by_factor = model_grams(now.quantity, now.factor) - reviewed - by_quantity
      expected.quantity += by_quantity
      expected.factor += by_factor
      movement += by_quantity.abs() + by_factor.abs()
    } else {
      expected.removed -= reviewed
      movement += reviewed.abs()
    }
  }

  for id, now in after {
    if before.has(id) { continue }
    expected.added += model_grams(now.quantity, now.factor)
    movement += model_grams(now.quantity, now.factor).abs()
  }

  explanation = explain(rows_of(before), rows_of(after))
  expect explanation.parts == expected and explanation.movement == movement
}
