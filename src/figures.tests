import ./helpers { activity_table, factor_table, number }
import ./notations { Notation }

fn figures_of(activities: Str, factors: Str = "diesel,L,2.5\n") -> Figures {
  work_out([activity_table("fuel", activities), factor_table("factors", factors)])
}

fn doubts(activities: Str, factors: Str = "diesel,L,2.5\n") -> List<Text> {
  section = figures_of(activities, factors).sections["Fleet"]
  expect section.rows.is_empty()
  section.doubts
}

test "rows are joined to their factors, and grouped by section across files" {
  figures = work_out([
    activity_table("fuel", "b,Fleet,10,L,diesel\nb,Plant,1,,diesel\n"),
    activity_table("power", "a,Fleet,-4,kWh,grid\n"),
    factor_table("factors", "diesel,L,2.5\ngrid,kWh,0.25\nunused,t,tbc\n"),
  ])
  rows = figures.sections["Fleet"].rows
  expect rows.map(row => "{row.id} {row.place} {row.factor_place}")
    == ["a power:2 factors:3", "b fuel:2 factors:2"]
  expect total(rows) == 24_000 and total(figures.sections["Plant"].rows) == 2500
  expect figures.warnings.is_empty() and figures.sections.all((_, each) => each.doubts.is_empty())
}

test "a row with no figure is a doubt, and never a zero" {
  expect doubts(",Fleet,1,L,diesel") == ["fuel:2: the row has no id"]
  expect doubts("1,Fleet,1,L,", ",L,1") == ["fuel:2: the row has no factor"]
  expect doubts("1,Fleet,,L,diesel") == ["fuel:2: the quantity \"\" isn't {numbers.rule}"]
  expect doubts("1,Fleet,1,L,coal") == ["fuel:2: no table has the factor coal"]
  expect doubts("1,Fleet,1,L,diesel", "diesel,L,tbc")
    == ["fuel:2: the factor at factors:2 isn't {numbers.rule}"]
  expect doubts("1,Fleet,1,gal,diesel")
    == ["fuel:2: the quantity is in gal, but the factor at factors:2 is per L"]
}

fn german_fleet(quantity: Str, value: Str) -> Section {
  var fuel = activity_table("fuel", `1,Fleet,"` + quantity + `",L,diesel`)
  var factors = factor_table("factors", `diesel,L,"` + value + `"`)
  fuel.activities[0].notation = Notation { form: :decimal_comma, times: number("1000") }
  factors.factors[0].notation = Notation { form: :decimal_comma, times: number("0.001") }
  work_out([fuel, factors]).sections["Fleet"]
}

test "a quantity and a value are each read in their own table's notation" {
  expect total(german_fleet("1,5", "2.500").rows) == 3_750_000
  expect german_fleet("12.5", "1").doubts
    == [`fuel:2: the quantity "12.5" isn't written like 1.234,5`]
  expect german_fleet("1.000.000.000", "1").doubts
    == [`fuel:2: the quantity "1.000.000.000" times 1000 isn't ` + numbers.rule]
  expect german_fleet("1", "2.5").doubts
    == [`fuel:2: the factor at factors:2 can't be used: the value "2.5" isn't written like 1.234,5`]
}

test "units are compared exactly, but only if both are given" {
  expect doubts("1,Fleet,1,MWh,grid", "grid,mWh,1").size == 1
  expect figures_of("1,Fleet,1,L,diesel", "diesel,,2.5").sections["Fleet"].doubts.is_empty()
}

test "neither of two rows with one name is chosen" {
  expect doubts("1,Fleet,1,L,diesel\n1,Fleet,2,L,diesel").size == 2
  expect doubts("1,Fleet,1,L,diesel", "diesel,L,1\ndiesel,L,2")
    == ["fuel:2: the factor diesel is at both factors:2 and factors:3"]
}

test "a row with no section is reported" {
  expect figures_of("Total,,99,,") == Figures { warnings: [:no_section("fuel", 2, false)] }
  expect figures_of("1,,99,L,coal") == Figures { warnings: [:no_section("fuel", 2, true)] }
}

test "a fingerprint changes with each part of a row, apart from where it is" {
  rows = figures_of("1,Fleet,10,L,diesel\n2,Fleet,20,L,diesel").sections["Fleet"].rows
  at = each(0, 1)
  row = rows[at]
  elsewhere = Place { path: "other", line: 9 }
  var changed = copy rows
  changed[at] = Row { ..row, place: elsewhere, factor_place: elsewhere }
  expect fingerprint(changed) == fingerprint(rows)

  for other in [
    Row { ..row, id: "{row.id}a" },
    Row { ..row, quantity: Number { units: row.quantity.units + 1 } },
    Row { ..row, unit: "" },
    Row { ..row, factor: "petrol" },
    Row { ..row, kg_per_unit: Number { units: row.kg_per_unit.units + 1 } },
    Row { ..row, quantity: row.kg_per_unit, kg_per_unit: row.quantity },
    Row { ..row, unit: "Ld", factor: "iesel" },
  ] {
    changed[at] = other
    expect fingerprint(changed) != fingerprint(rows)
  }

  expect fingerprint([row]) != fingerprint(rows) and fingerprint([row]) != fingerprint([])
}
