// Reads the list of revealing labels, which has one on each line.
import unicode
import ./spellings

pub type BadList = not_text | not_plain(line_number: Int) | no_labels | too_large

BadList is Shown {
  fn text(self) -> LogLine {
    match self {
      :not_text => "it isn't UTF-8 text"
      :not_plain(number) => "line {number} isn't a plain label. Put one plain label on each line"
      :no_labels => "it lists no label"
      :too_large => "it's too large to search for"
    }
  }
}

const line_ends = ascii_set("\r\n")

// A list that was misread would hold nothing back, so one that's empty, is in another form, or
// looks like UTF-16, is refused.
pub fn parse(list: [u8]) -> List<Text> {
  text = (list.utf8() else fail BadList.not_text).replace("\u{feff}", "").replace("\r\n", "\n")
  lines = text.split_in(line_ends).map(line => Text(unicode.trim(line)))
  if lines.find_where(line => not is_plain(line)) is some(at) { fail BadList.not_plain(at + 1) }
  if text.has(0) { fail BadList.not_text }  // This comes second, since RTF may end with a zero.
  listed = lines.filter(line => not spellings.as_seen(line).is_empty())
  if listed.is_empty() { fail BadList.no_labels }
  listed
}

// Whether the line shows no sign of several labels, a spreadsheet or RTF. A comma between digits is
// part of a name, as in 2,4-DNP.
fn is_plain(line: Str) -> Bool {
  for at, byte in line.bytes {
    is_between_digits = line.get(at - 1) is some('0'..='9') and line.get(at + 1) is some('0'..='9')
    if byte is '\t' | ';' or (byte == ',' and not is_between_digits) { return false }
  }

  not line.starts_with("\"") and not line.starts_with("\{\\rtf")
}
