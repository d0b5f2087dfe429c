// Reads XML's escapes, such as &#233; and &amp;, wherever they are in a file's bytes, and writes
// the named ones.

const entities: List<(Text, Char)> = [
  ("amp", '&'),
  ("lt", '<'),
  ("gt", '>'),
  ("quot", '"'),
  ("apos", '\''),
]

// All that an escape may have between its & and its semicolon.
const name_chars = ascii_set_where(c => c is '#' | '0'..='9' | 'a'..='z' | 'A'..='Z')

// Writes each of `chars` in the text as its named escape.
pub fn escape(text: Str, chars: [Char]) -> Text {
  // A list may have many thousands of labels, and few of them have anything to escape.
  if not text.chars.any(c => chars.has(c)) { return text }

  var escaped = ""
  for c in text.chars {
    if chars.has(c) { escaped.add("&{name_of(c)};") } else { escaped.push_char(c) }
  }

  escaped
}

fn name_of(c: Char) -> Str {
  (entities.first_where(entity => entity.1 == c) else panic("XML has no name for it")).0
}

// Part of a file, with each escape replaced by its character in UTF-8. `offsets` says where in the
// file each of the bytes came from, and then where the part ends.
pub data Unescaped { bytes: List<u8> = [], offsets: List<Int> = [] }

// Reads from `start` until it has at least `size` bytes, or the file ends.
pub fn unescape(file: [u8], start: Int, size: Int) -> Unescaped {
  var part = Unescaped {}, at = start
  while at < file.size and part.bytes.size < size {
    if escape_at(file, at) is some((c, end)) {
      part.bytes.extend("{c}")
      part.offsets.grow_to(part.bytes.size, at)
      at = end
    } else {
      part.bytes.push(file[at])
      part.offsets.push(at)
      at += 1
    }
  }

  part.offsets.push(at)
  part
}

// Returns the offset of the first escape that starts in from..until.
pub fn find(file: [u8], from: Int, until: Int) -> Int? {
  var at = from
  while at < until {
    at += try file[at..until].find('&')
    if escape_at(file, at) is not none { return at }
    at += 1
  }

  none
}

// Returns an offset that's at least `size` bytes before `end` once they're unescaped, or else 0.
// Leading zeros can make an escape any length, so this counts only bytes that can't be inside one.
pub fn back_up(file: [u8], end: Int, size: Int) -> Int {
  var at = end, counted = 0
  while at > 0 and counted < size {
    at -= 1
    if not name_chars.has(file[at]) and file[at] != ';' { counted += 1 }
  }

  at
}

// If an escape starts here, returns its character and where it ends.
fn escape_at(file: [u8], at: Int) -> (Char, Int)? {
  if file[at] != '&' { return none }
  semicolon = file.skip(at + 1, name_chars)
  if file.get(semicolon) != ';' { return none }
  (try char_named(file[at + 1..semicolon]), semicolon + 1)
}

fn char_named(name: [u8]) -> Char? {
  number = match name {
    ['#', 'x' | 'X', ..] => try name[2..].parse_digits(16)
    ['#', ..] => try name[1..].parse_digits(10)
    else => return entities.first_where(entity => name.equals_no_case_ascii(entity.0))?.1
  }

  Char.of(try u32.of(number))
}
