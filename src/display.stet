// The text that the auditor reads. Names and cells come from the client, so nothing here lets a
// control character through.
import csv
import printf
import time
import unicode
import ./audit { Event, Report }
import ./figures
import ./findings { Finding }
import ./layout_options
import ./layouts { Layouts }
import ./numbers { kg_text }

pub fn line(text: Str) -> Text { "{printf.replace_control_chars(text)}\n" }

pub fn time_text(at: Moment) -> Text { time.format(at).cut('.').0 + "Z" }

pub fn status(report: Report) -> Text {
  if report.findings.is_empty() { return "There are no sections yet.\n{warnings(report)}" }
  var rows: List<List<Text>> = [
    ["SECTION", "STATE", "MOVED kg", "REOPENS AT", "REVIEWED kg", "NOW kg", "WHY"],
  ]
  for finding in report.findings {
    var row: List<Text> = [finding.section, finding.state.name]
    if finding.comparison is some(compared) {
      for grams in [finding.movement(), compared.limit, compared.explanation.reviewed] {
        row.push(kg_text(grams))
      }
    } else {
      row.grow_by(3, "-")
    }

    rows.push(row + [kg_text(figures.total(finding.rows)), why(finding)])
  }

  unicode.format_table(rows, [:left, :left, :right, :right, :right, :right]) + warnings(report)
}

fn why(finding: Finding) -> Text {
  groups = [first_few(finding.reasons, 3), first_few(finding.doubts, 1)]
  groups.filter(text => not text.is_empty()).join("; ")
}

// A lost folder can give thousands of reasons, and only explain lists them all.
fn first_few(items: [Text], count: Size) -> Text {
  text = items.first_items(count).join("; ")
  if items.size > count { "{text}; and {items.size - count} more" } else { text }
}

expect first_few(["a", "b", "c"], 2) == "a; b; and 1 more"

pub fn warnings(report: Report) -> Text {
  var text = ""
  for file in report.unread { text.add(line("warning: {file}")) }
  for warning in report.warnings { text.add(line("warning: {warning}")) }
  text
}

// The sections that need a look, in order, for a spreadsheet.
pub fn worklist(report: Report) -> Text {
  var sheet = csv.Writer.for_people(',', [:codes, :words])
  sheet.write_row(["section", "state", "moved_g", "reviewed_g", "now_g", "why"])
  for finding in report.findings {
    if not finding.state.needs_look { continue }
    sheet.write_row([
      printf.replace_control_chars(finding.section),
      finding.state.name,
      finding.comparison.map(compared => "{compared.explanation.movement}") else "",
      finding.comparison.map(compared => "{compared.explanation.reviewed}") else "",
      "{figures.total(finding.rows)}",
      printf.replace_control_chars(why(finding)),
    ])
  }

  // Such a file may hold rows for any section, so the list isn't clear until it has been read.
  for file in report.unread {
    sheet.write_row(["", "unread", "", "", "", printf.replace_control_chars("{file}")])
  }

  for warning in report.warnings {
    if not warning.is_left_out() { continue }
    sheet.write_row(["", "left out", "", "", "", printf.replace_control_chars("{warning}")])
  }

  "\u{feff}{sheet.take_text()}"
}

pub fn history(events: [Event]) -> Text {
  rows: List<List<Text>> = events.map(event => {
    what = match event.outcome {
      :signed(signature, grams) => "signed by {signature.by} at {kg_text(grams)} kg, to reopen at {signature.threshold} (sign-off {signature.number})"
      :reopened(reasons, movement) =>
        "reopened, {kg_text(movement)} kg moved: {first_few(reasons, 3)}"
      :layout_changed(by, some(layout)) => "layout set by {by}: {layout_options.text(layout)}"
      :layout_changed(by, none) => "layout removed by {by}: --remove"
    }

    [time_text(event.at), event.subject, what]
  })

  unicode.format_table(rows, [])
}

pub fn layout_list(layouts: Layouts) -> Text {
  layouts.by_name.keys()
    .sorted()
    .map(name => line("{layout_options.quoted(name)} {layout_options.text(layouts.by_name[name])}"))
    .join("")
}
