// What's in sources/ and isn't used.

const expected_columns = "id, section, quantity and factor, or factor and kg_co2e_per_unit"

pub type Warning =
  | link(path: Text)
  | not_a_table(path: Text, is_blank: Bool)
  | no_section(path: Text, line: Int, names_factor: Bool)
  | above_headings(path: Text, line: Int)

// It may be evidence, so the list isn't clear while it's there.
pub fn Warning.is_left_out(self) -> Bool {
  match self {
    :link(_) | :above_headings(_, _) => true
    :not_a_table(_, is_blank) => not is_blank
    :no_section(_, _, names_factor) => names_factor
  }
}

pub Warning is Shown {
  fn text(self) -> Text {
    match self {
      :link(path) => "{path} isn't used: links aren't followed"
      :not_a_table(path, _) =>
        "{path} isn't used: it isn't a plain file with the columns {expected_columns}"
      :no_section(path, line, _) => "{path}:{line}: the row has no section, so it isn't counted"
      :above_headings(path, line) =>
        "{path}:{line}: the row is above the headings, so it isn't counted"
    }
  }
}
