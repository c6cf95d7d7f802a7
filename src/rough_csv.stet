// Splits text into cells even if it isn't valid CSV. No figure comes from these.
import csv
import system { no_limit }
import ./encoding { rough_line }
import ./layouts { Separator }

// If the quotes make no sense, the first line is split at every separator.
pub fn first_row(text: Str, separator: Separator) -> List<Text> {
  var reader = csv.reader_with_blank_lines(text, separator.mark)
  _ = reader.next() catch _ {
    return rough_cells(text.cut('\n').0.trim_suffix("\r"), separator)
  }

  reader.row
}

// Splits anything into rows. Lines whose quotes make no sense are split at every separator.
pub fn each_row(contents: [u8], separator: Separator, handle: fn([Text])) {
  var reader = csv.line_reader(separator.mark)
  reader.max_row_bytes = no_limit
  for line in contents.split('\n') {
    match reader.add_line(rough_line(line).trim_suffix("\r")) {
      :row => handle(reader.row)
      :invalid(_) => split_at(separator, reader.raw_lines(), handle)
      :need_input => {}
    }
  }

  split_at(separator, reader.unfinished_lines(), handle)
}

fn split_at(separator: Separator, lines: [u8], handle: fn([Text])) {
  for line in lines.utf8_lossy().lines() { handle(rough_cells(line, separator)) }
}

fn rough_cells(line: Str, separator: Separator) -> List<Text> {
  line.split(separator.mark).map(value => Text(value.trim_chars("\"")))
}
