import cli
import shlex
import ./layout_options { LayoutOptions }
import ./layouts { Layout }
import ./numbers { Number }
import ./parsing
import ./tables { Table }

pub const activity_header = "id,section,quantity,unit,factor\n"
pub const factor_header = "factor,unit,kg_co2e_per_unit\n"

pub fn number(text: Str) -> Number { Number.read(text) else panic("{text} isn't a number") }

pub fn activity_table(path: Str, rows: Str) -> Table { parsed(path, activity_header + rows) }
pub fn factor_table(path: Str, rows: Str) -> Table { parsed(path, factor_header + rows) }

fn parsed(path: Str, text: Str) -> Table {
  found = parsing.parse(path, text) catch e { panic("{path}: {e.reason}") }
  found else panic("{path} isn't a table")
}

// Reads the options of the `layout` command, as they'd be typed. Returns none for a removal.
pub fn parse_layout(options: Str) -> Layout? {
  layout_from(shlex.split(options) else panic("a quote isn't closed"))
}

pub fn layout_from(words: [Text]) -> Layout? {
  arguments: List<Str> = ["--by", "Ann"] + words.map(word => word[..])
  cli.parse<LayoutOptions>("layout", arguments).layout()
}

// For options that are sure to make a layout.
pub fn layout(options: Str) -> Layout {
  made = parse_layout(options) catch e { panic("{e}") }
  made else panic("{options} is a removal")
}
