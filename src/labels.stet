// The labels that would reveal a sample's formula, and the search for them in a file's bytes.
import unicode
import extra/multi_search
import ./escapes

// One run of bytes that a label may be stored as.
data Spelling { label: Text, bytes: List<u8> }

type Search { spellings: List<Spelling>, longest: Int, searcher: multi_search.Searcher }

// One search is of a file's bytes as they're stored, and the other of what its escapes stand for.
pub type Labels { stored: Search, unescaped: Search }

data Match { label: Text, start: Int, end: Int }

// A label, and the offset in a file at which it starts.
pub data Finding { label: Text, offset: Int }

pub type BadList = not_text | not_plain(line_number: Int) | no_labels | too_large

BadList is Shown {
  fn text(self) -> LogLine {
    match self {
      :not_text => "it isn't UTF-8 text"
      :not_plain(number) => "line {number} isn't a plain label. Put one plain label on each line"
      :no_labels => "it lists no label"
      :too_large => "it's too large to search for"
    }
  }
}

const line_ends = ascii_set("\r\n")

// Reads a list with a label on each line. A list that was misread would hold nothing back, so one
// that's empty, is in another form, or looks like UTF-16, is refused.
pub fn Labels.parse(list: [u8]) -> Labels {
  text = (list.utf8() else fail BadList.not_text).replace("\u{feff}", "").replace("\r\n", "\n")
  lines = text.split_in(line_ends).map(line => Text(unicode.trim(line)))
  if lines.find_where(line => not is_plain(line)) is some(at) { fail BadList.not_plain(at + 1) }
  if text.has(0) { fail BadList.not_text }  // This comes second, since RTF may end with a zero.
  listed = lines.filter(line => not as_seen(line).is_empty())
  if listed.is_empty() { fail BadList.no_labels }
  Labels.of(listed)
}

// Whether the line shows no sign of several labels, a spreadsheet or RTF. A comma between digits is
// part of a name, as in 2,4-DNP.
fn is_plain(line: Str) -> Bool {
  for at, byte in line.bytes {
    is_between_digits = line.get(at - 1) is some('0'..='9') and line.get(at + 1) is some('0'..='9')
    if byte is '\t' | ';' or (byte == ',' and not is_between_digits) { return false }
  }

  not line.starts_with("\"") and not line.starts_with("\{\\rtf")
}

fn Labels.of(listed: [Text]) -> Labels {
  var stored = List<Spelling>(), unescaped = List<Spelling>()
  for label in listed {
    forms = forms_of(label)
    for bytes in spellings_of(forms) { stored.push(Spelling { label, bytes }) }
    for form in forms { unescaped.push(Spelling { label, bytes: form.bytes }) }
  }

  Labels { stored: Search.of(stored), unescaped: Search.of(unescaped) }
}

fn Search.of(take spellings: List<Spelling>) -> Search {
  needles = spellings.map(spelling => spelling.bytes[..])
  searcher = multi_search.compile(needles, :first, ignore_case: true) else fail BadList.too_large
  longest = needles.map(needle => needle.size).max() else 0
  Search { spellings, longest, searcher }
}

fn Search.find(self, contents: [u8], from: Int) -> Match? {
  found = try @searcher.find(contents, from)
  Match { label: @spellings[found.index].label, start: found.start, end: found.end }
}

// Returns the first label in the bytes, if there is one.
pub fn Labels.find(self, contents: [u8]) -> Finding? {
  found = try @find_from(contents, 0)
  Finding { label: found.label, offset: found.start }
}

// Returns where the first label starts and ends, for bytes in which none ends by `checked`.
pub fn Labels.find_after(self, contents: [u8], checked: Int) -> (Int, Int)? {
  found = try @find_from(contents, escapes.back_up(contents, checked, @stored.longest))
  (found.start, found.end)
}

fn Labels.find_from(self, contents: [u8], from: Int) -> Match? {
  stored = @stored.find(contents, from)
  @find_escaped(contents, from, before: stored?.start else contents.size) else stored
}

// Returns the first label with an escape in it that starts in from..before. A file may be huge and
// seldom has an escape, so this unescapes just a small part around each.
fn Labels.find_escaped(self, contents: [u8], from: Int, before: Int) -> Match? {
  longest = @unescaped.longest
  step = longest + 256  // A part is for the labels that start in this many of its bytes.
  var at = from
  while escapes.find(contents, at, min(before + longest, contents.size)) is some(escape) {
    part = escapes.unescape(contents, max(escape - longest, at), step + longest)
    if @unescaped.find(part.bytes, 0) is some(found) and found.start < step {
      (start, end) = (part.offsets[found.start], part.offsets[found.end])
      return if start < before { Match { ..found, start, end } } else { none }
    }

    at = try part.offsets.get(step)
  }

  none
}

// Exif, XMP and PNG's text between them use all of these encodings.
fn spellings_of(forms: [Text]) -> List<List<u8>> {
  var spellings = List<List<u8>>()
  for form in Set.of(forms + forms.flat_map(text => as_in_xmp(text))) {
    var units = List<u16>()
    units.extend_utf16(form)
    spellings.push_unique(copy form.bytes)
    spellings.push_unique(units.flat_map(unit => copy unit.le_bytes()[..]))
    spellings.push_unique(units.flat_map(unit => copy unit.be_bytes()[..]))
    if in_single_bytes(form) is some(bytes) { spellings.push_unique(bytes) }
  }

  spellings
}

// What Windows-1252 has from 0x80 to 0x9f, where Latin-1 has control characters. They agree on
// every other byte.
const windows_chars = "€\u{81}‚ƒ„…†‡ˆ‰Š‹Œ\u{8d}Ž\u{8f}\u{90}‘’“”•–—˜™š›œ\u{9d}žŸ".char_list()

// Returns the text in Latin-1 or Windows-1252, or none if they lack one of its characters.
fn in_single_bytes(text: Str) -> List<u8>? {
  var bytes = List<u8>()
  for c in text.chars {
    bytes.push(u8.of(Int(c)) else u8(0x80 + (try windows_chars.find(c))))
  }

  bytes
}

// Returns the texts that a file may have for this label.
fn forms_of(label: Str) -> List<Text> {
  typed = [Text(label), as_seen(label)].filter(text => not text.is_empty())
  cased = Set.of(typed.flat_map(text => cases_of(text))).keys()
  Set.of(cased.flat_map(text => [text, unicode.nfc(text), unicode.nfd(text)])).keys()
}

// A label that was pasted into the list may have invisible marks or no-break spaces.
fn as_seen(label: Str) -> Text {
  var visible = ""
  for c in label.chars {
    if not unicode.is_default_ignorable(c) { visible.push_char(c) }
  }

  unicode.words(visible).join(" ")
}

// The search only ignores the case of ASCII letters, so other letters need a form for each case.
fn cases_of(label: Str) -> List<Text> {
  lower = unicode.nfc(unicode.lower(label))
  [
    label,
    lower,
    unicode.upper(label),
    capitalized(lower, every_word: false),
    capitalized(lower, every_word: true),
  ]
}

fn capitalized(lower: Str, every_word: Bool) -> Text {
  var text = "", wants_capital = true
  for c in lower.chars {
    text.push_char(if wants_capital { unicode.title_char(c) } else { c })
    wants_capital = not unicode.is_letter(c) and (wants_capital or every_word)
  }

  text
}

// XMP is XML, and the programs that write it differ in which quotes they escape. `find_escaped`
// only reads UTF-8, so the other encodings rely on these.
fn as_in_xmp(text: Str) -> List<Text> {
  escaped = text.replace("&", "&amp;").replace("<", "&lt;").replace(">", "&gt;")
  quoted = escaped.replace("\"", "&quot;")
  [escaped, quoted, quoted.replace("'", "&#39;"), quoted.replace("'", "&apos;")]
}
