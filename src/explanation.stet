// The page that traces one section's change back to the rows and factors behind it.
import unicode
import ./changes { Change }
import ./display { line, time_text }
import ./figures { Row }
import ./findings { Comparison, Finding }
import ./numbers { kg_text, signed_kg_text }

pub fn page(finding: Finding) -> Text {
  var text = line("{finding.section} is {finding.state.name}")
  for reason in finding.reasons + finding.doubts { text.add(line("  {reason}")) }
  if finding.comparison is some(compared) {
    text.add(summary(compared))
    text.add(causes(compared.explanation.changes))
  } else {
    text.add(listing(finding.rows))
  }

  if not finding.doubts.is_empty() {
    return text + "\nThese figures leave out the rows that can't be worked out.\n"
  }

  text + "\nTo sign just these rows, add --seen {figures.fingerprint(finding.rows)}\n"
}

fn summary(compared: Comparison) -> Text {
  Comparison { signature, limit, explanation } = compared
  parts = explanation.parts
  rows: List<List<Text>> = [
    ["Reviewed", kg_text(explanation.reviewed), "kg"],
    ["  quantity changes", signed_kg_text(parts.quantity)],
    ["  factor changes", signed_kg_text(parts.factor)],
    ["  additions", signed_kg_text(parts.added)],
    ["  removals", signed_kg_text(parts.removed)],
    ["Now", kg_text(explanation.current), "kg"],
    ["Moved, up or down", kg_text(explanation.movement), "kg"],
    ["Reopens at", kg_text(limit), "kg ({signature.threshold})"],
  ]
  heading = line("Sign-off {signature.number}, by {signature.by} at {time_text(signature.at)}")
  "{heading}\n{unicode.format_table(rows, [:left, :right])}"
}

// One part of one row's change, and the line of the client's that it comes from.
data Cause { id: Text, kind: Text, grams: i128, detail: Text, place: Text }

fn causes(changed: [Change]) -> Text {
  if changed.is_empty() { return "" }
  var all = changed.flat_map(causes_of)
  all.sort_with((a, b) => a.grams.abs() > b.grams.abs())
  var rows: List<List<Text>> = [["ROW", "CAUSE", "kg", "DETAIL", "WHERE"]]
  for cause in all {
    rows.push([cause.id, cause.kind, signed_kg_text(cause.grams), cause.detail, cause.place])
  }

  "\n" + unicode.format_table(rows, [:left, :left, :right])
}

fn causes_of(change: Change) -> List<Cause> {
  parts = change.parts()
  match change {
    :added(row) => [whole_row(row, "added", parts.added, "{row.place}")]
    :removed(row) => [whole_row(row, "removed", parts.removed, "was {row.place}")]
    :edited(before, after) => {
      var found = List<Cause>()
      if quantity_text(before) != quantity_text(after) {
        found.push(Cause {
          id: after.id,
          kind: "quantity",
          grams: parts.quantity,
          detail: "{quantity_text(before)} -> {quantity_text(after)}",
          place: "{after.place}",
        })
      }

      if before.factor != after.factor or before.kg_per_unit != after.kg_per_unit {
        found.push(Cause {
          id: after.id,
          kind: "factor",
          grams: parts.factor,
          detail: "{factor_text(before)} -> {factor_text(after)}",
          place: if before.factor == after.factor {
            "{after.factor_place}"
          } else {
            "{after.place}"
          },
        })
      }

      found
    }
  }
}

fn whole_row(row: Row, kind: Str, grams: i128, place: Str) -> Cause {
  detail = "{quantity_text(row)} of {factor_text(row)}"
  Cause { id: row.id, kind, grams, detail, place }
}

fn listing(current: [Row]) -> Text {
  var rows: List<List<Text>> = [["ROW", "QUANTITY", "FACTOR", "kg", "WHERE"]]
  for row in current {
    places = "{row.place}, {row.factor_place}"
    rows.push([row.id, quantity_text(row), factor_text(row), kg_text(row.grams()), places])
  }

  rows.push(["Total", "", "", kg_text(figures.total(current))])
  "\n" + unicode.format_table(rows, [:left, :right, :left, :right])
}

fn quantity_text(row: Row) -> Text {
  if row.unit.is_empty() { "{row.quantity}" } else { "{row.quantity} {row.unit}" }
}

fn factor_text(row: Row) -> Text { "{row.factor} at {row.kg_per_unit}" }
