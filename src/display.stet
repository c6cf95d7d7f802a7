// The text that the auditor reads. Names and cells come from the client, so nothing here lets a
// control character through.
import printf
import unicode
import ./audit { Report }
import ./figures
import ./findings { Finding }
import ./numbers { kg_text }

pub fn line(text: Str) -> Text { "{printf.replace_control_chars(text)}\n" }

pub fn status(report: Report) -> Text {
  if report.findings.is_empty() { return "There are no sections yet.\n{warnings(report)}" }
  var rows: List<List<Text>> = [
    ["SECTION", "STATE", "MOVED kg", "REOPENS AT", "REVIEWED kg", "NOW kg", "WHY"],
  ]
  for finding in report.findings {
    var row: List<Text> = [finding.section, finding.state.name]
    if finding.comparison is some(compared) {
      for grams in [finding.movement(), compared.limit, compared.explanation.reviewed] {
        row.push(kg_text(grams))
      }
    } else {
      row.grow_by(3, "-")
    }

    rows.push(row + [kg_text(figures.total(finding.rows)), why(finding)])
  }

  unicode.format_table(rows, [:left, :left, :right, :right, :right, :right]) + warnings(report)
}

fn why(finding: Finding) -> Text {
  var parts = copy finding.reasons
  if finding.doubts.first() is some(doubt) { parts.push(doubt) }
  if finding.doubts.size > 1 { parts.push("and {finding.doubts.size - 1} more") }
  parts.join("; ")
}

pub fn warnings(report: Report) -> Text {
  var text = ""
  for file in report.unread { text.add(line("warning: {file}")) }
  for warning in report.warnings { text.add(line("warning: {warning}")) }
  text
}
