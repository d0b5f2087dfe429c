// The ways in which a file may spell a label: first the texts that it may be, and then their bytes.
import unicode
import ./escapes

// Returns the texts that a file may have for this label.
pub fn forms_of(label: Str) -> List<Text> {
  typed = [Text(label), as_seen(label)].filter(text => not text.is_empty())
  cased = Set.of(typed.flat_map(text => cases_of(text))).keys()
  Set.of(cased.flat_map(text => [text, unicode.nfc(text), unicode.nfd(text)])).keys()
}

// A label that was pasted into the list may have invisible marks or no-break spaces.
pub fn as_seen(label: Str) -> Text {
  var visible = ""
  for c in label.chars {
    if not unicode.is_default_ignorable(c) { visible.push_char(c) }
  }

  unicode.words(visible).join(" ")
}

// The search only ignores the case of ASCII letters, so other letters need a form for each case.
fn cases_of(label: Str) -> List<Text> {
  lower = unicode.nfc(unicode.lower(label))
  [
    label,
    lower,
    unicode.upper(label),
    capitalized(lower, every_word: false),
    capitalized(lower, every_word: true),
  ]
}

fn capitalized(lower: Str, every_word: Bool) -> Text {
  var text = "", wants_capital = true
  for c in lower.chars {
    text.push_char(if wants_capital { unicode.title_char(c) } else { c })
    wants_capital = not unicode.is_letter(c) and (wants_capital or every_word)
  }

  text
}

// Returns each run of bytes that these forms may be stored as, which includes their own UTF-8.
// Exif, XMP and PNG's text between them use all of these encodings.
pub fn spellings_of(forms: [Text]) -> List<List<u8>> {
  var spellings = List<List<u8>>()
  for form in Set.of(forms + forms.flat_map(text => as_in_xmp(text))) {
    var units = List<u16>()
    units.extend_utf16(form)
    spellings.push_unique(copy form.bytes)
    spellings.push_unique(units.flat_map(unit => copy unit.le_bytes()[..]))
    spellings.push_unique(units.flat_map(unit => copy unit.be_bytes()[..]))
    if in_single_bytes(form) is some(bytes) { spellings.push_unique(bytes) }
  }

  spellings
}

// What Windows-1252 has from 0x80 to 0x9f, where Latin-1 has control characters. They agree on
// every other byte.
const windows_chars = "€\u{81}‚ƒ„…†‡ˆ‰Š‹Œ\u{8d}Ž\u{8f}\u{90}‘’“”•–—˜™š›œ\u{9d}žŸ".char_list()

// Returns the text in Latin-1 or Windows-1252, or none if they lack one of its characters.
fn in_single_bytes(text: Str) -> List<u8>? {
  var bytes = List<u8>()
  for c in text.chars {
    bytes.push(u8.of(Int(c)) else u8(0x80 + (try windows_chars.find(c))))
  }

  bytes
}

// XMP is XML, and the programs that write it differ in which quotes they escape. The search only
// unescapes UTF-8, so the other encodings rely on these.
fn as_in_xmp(text: Str) -> List<Text> {
  escaped = escapes.escape(text, ['&', '<', '>'])
  quoted = escapes.escape(escaped, ['"'])
  [escaped, quoted, quoted.replace("'", "&#39;"), escapes.escape(quoted, ['\''])]
}
