// The labels that would reveal a sample's formula, and the search for them in a file's bytes.
import unicode
import extra/multi_search

// One run of bytes that a label may be stored as.
data Spelling { label: Text, bytes: List<u8> }

pub type Labels { spellings: List<Spelling>, searcher: multi_search.Searcher }

// A label, and the offset in a file at which it starts.
pub data Finding { label: Text, offset: Int }

pub table BadList | message: LogLine {
  not_text        | "it isn't UTF-8 text"
  no_labels       | "it lists no label"
  too_large       | "it's too large to search for"
}

const line_ends = ascii_set("\r\n")

// Reads a list with a label on each line. A list that was misread would hold nothing back, so one
// that's empty, or looks like UTF-16, is refused.
pub fn Labels.parse(list: [u8]) -> Labels {
  text = list.utf8() else fail BadList.not_text
  if text.has(0) { fail BadList.not_text }
  lines = text.replace("\u{feff}", "").split_in(line_ends).map(line => Text(unicode.trim(line)))
  listed = lines.filter(line => not line.is_empty())
  if listed.is_empty() { fail BadList.no_labels }
  Labels.of(listed)
}

fn Labels.of(listed: [Text]) -> Labels {
  var spellings = List<Spelling>()
  for label in listed {
    for bytes in spellings_of(label) { spellings.push(Spelling { label, bytes }) }
  }

  needles = spellings.map(spelling => spelling.bytes[..])
  searcher = multi_search.compile(needles, :first, ignore_case: true) else fail BadList.too_large
  Labels { spellings, searcher }
}

// Returns the first label in the bytes, if there is one.
pub fn Labels.find(self, contents: [u8]) -> Finding? {
  found = try @searcher.find(contents, 0)
  Finding { label: @spellings[found.index].label, offset: found.start }
}

// The search only ignores the case of ASCII letters, so other letters need a spelling for each
// case. Exif, XMP and PNG's text between them use all of these encodings.
fn spellings_of(label: Str) -> List<List<u8>> {
  var spellings = List<List<u8>>()
  for cased in [Text(label), unicode.lower(label), unicode.upper(label)] {
    for form in [cased, unicode.nfc(cased), unicode.nfd(cased)] {
      var units = List<u16>()
      units.extend_utf16(form)
      spellings.push_unique(copy form.bytes)
      spellings.push_unique(units.flat_map(unit => copy unit.le_bytes()[..]))
      spellings.push_unique(units.flat_map(unit => copy unit.be_bytes()[..]))
      is_latin_1 = units.all(unit => unit <= 0xff)
      if is_latin_1 { spellings.push_unique(units.map(unit => u8(unit))) }
    }
  }

  spellings
}
