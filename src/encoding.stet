// Turns a file's bytes into text, and is the only module that knows the byte order mark. A
// spreadsheet puts that before whichever line comes first, and a tool that sorts lines takes it
// along. So any line may begin with one, and it's no part of that line's first cell.

const byte_order_mark = "\u{feff}"

// The number of bytes that a mark takes up at the start, which is 0 if there's none.
pub fn mark_size(bytes: [u8]) -> Size {
  if bytes.starts_with(byte_order_mark) { byte_order_mark.size } else { 0 }
}

pub fn without_mark(line: [u8]) -> [u8] { line[mark_size(line)..] }

// The same for every line of a text.
pub fn without_marks(text: Str) -> Text {
  text.trim_prefix(byte_order_mark).replace("\n{byte_order_mark}", "\n")
}

// A line that isn't UTF-8 is taken for Latin-1. Its mark goes first, or it would become letters.
pub fn rough_line(line: [u8]) -> Text {
  bytes = without_mark(line)
  if bytes.utf8() is some(text) { text } else { Text.from_latin1(bytes) }
}

// Makes text of any bytes. UTF-8 needs no decoding, and is returned as it is, marks and all. The
// CSV reader skips a mark too, so dropping one here would make a table of a file that has two.
pub fn rough_text(contents: [u8]) -> Text {
  if contents.utf8() is some(text) { return text }
  contents.split('\n').map(rough_line).join("\n")
}

// Says whether a file has nothing but white space and a byte order mark, in the encoding that the
// mark gives.
pub fn is_blank(contents: [u8]) -> Bool {
  if contents.utf8() is some(text) { return text.is_blank() }
  is_blank_in(contents, 2, at => contents.le16(at).map(unit => u32(unit)))
    or is_blank_in(contents, 2, at => contents.be16(at).map(unit => u32(unit)))
    or is_blank_in(contents, 4, at => contents.le32(at))
    or is_blank_in(contents, 4, at => contents.be32(at))
}

fn is_blank_in(contents: [u8], width: Int, unit_at: fn(Int) -> u32?) -> Bool {
  if unit_at(0) != 0xfeff { return false }
  for at in width..contents.size by width {
    unit = unit_at(at) else return false
    if not (Char.of(unit) is some(char) and char.is_space()) { return false }
  }

  true
}
