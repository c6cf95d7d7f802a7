// The lines that an export may have above its headings. They're free text, so they end at each line
// break, whatever their quotation marks say.
import ./encoding

pub const max_titles = 20

// `onward` runs from the start of the line to the end of the text.
pub data Line { lines_above: Int, onward: Str }

// The lines on which the headings may begin, in order.
pub fn first_lines(text: Str) -> List<Line> {
  claim result.size <= 21

  var found = List<Line>(), onward = text, lines_above = 0
  while found.size <= max_titles {
    (line, rest) = onward.cut('\n')
    if not is_empty(line) { found.push(Line { lines_above, onward }) }
    onward = rest else break
    lines_above += 1
  }

  found
}

// Counts the lines that have ended, apart from empty ones.
pub fn count_whole_lines(contents: [u8]) -> Int {
  (whole_lines, some(_)) = contents.cut_last('\n') else return 0
  whole_lines.split('\n').list().count(line => not is_empty(line))
}

fn is_empty(line: [u8]) -> Bool {
  unmarked = encoding.without_mark(line)
  unmarked.is_empty() or unmarked == "\r".bytes
}

// A file, cut where its headings begin.
pub data CutFile { titles: [u8], body: [u8] }

pub fn cut(contents: [u8], lines_above: Int) -> CutFile {
  // Nothing is dropped, and the titles are just that many lines.
  claim result.titles + result.body == contents
  claim if lines_above >= 0 { result.titles.count(byte => byte == '\n') == lines_above }

  var body = contents
  for _ in 0..lines_above {
    body = body.cut('\n').1 else panic("the headings are on a later line")
  }

  CutFile { titles: contents[..contents.size - body.size], body }
}
