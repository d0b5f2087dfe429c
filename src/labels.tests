import unicode

fn found(list: Str, contents: [u8]) -> Text? { Labels.parse(list).find(contents)?.label }

test "the first label in the file is reported, with its offset" {
  labels = Labels.parse("placebo\nFormula-B\n")
  expect labels.find("xx FORMULA-b placebo") == Finding { label: "Formula-B", start: 3, end: 12 }
  expect labels.find("Formula-A placeb") is none
  expect labels.find("") is none
}

test "a label is found in each encoding that a picture's notes use" {
  expect found("Lot7", "l\0o\0t\07\0") == "Lot7"
  expect found("Lot7", "\0L\0O\0T\07") == "Lot7"
  expect found("Gélule", "GÉLULE") == "Gélule"
  expect found("Gélule", "ge\u{301}lule") == "Gélule"
  expect found("Gélule", concat(["G", [0xe9], "lule"])) == "Gélule"
  expect found("Gélule", "Gelule") is none
}

// One word in each case, with its accents composed or not. These are written out, so that they
// don't depend on the functions that the search uses.
const lower_forms: List<Text> = ["g\u{e9}l\u{fc}le", "ge\u{301}lu\u{308}le"]
const upper_forms: List<Text> = ["G\u{c9}L\u{dc}LE", "GE\u{301}LU\u{308}LE"]

type Encoding = utf8 | utf16_le | utf16_be | latin_1 | windows_1252

// The characters that Windows-1252 has and Latin-1 lacks, with their bytes from Python's codec.
const windows_extras = Map.of_pairs([
  ('€', 0x80),
  ('‚', 0x82),
  ('ƒ', 0x83),
  ('„', 0x84),
  ('…', 0x85),
  ('†', 0x86),
  ('‡', 0x87),
  ('ˆ', 0x88),
  ('‰', 0x89),
  ('Š', 0x8a),
  ('‹', 0x8b),
  ('Œ', 0x8c),
  ('Ž', 0x8e),
  ('‘', 0x91),
  ('’', 0x92),
  ('“', 0x93),
  ('”', 0x94),
  ('•', 0x95),
  ('–', 0x96),
  ('—', 0x97),
  ('˜', 0x98),
  ('™', 0x99),
  ('š', 0x9a),
  ('›', 0x9b),
  ('œ', 0x9c),
  ('ž', 0x9e),
  ('Ÿ', 0x9f),
])

// Returns none if the encoding has no room for one of the characters.
fn encoded(word: Str, encoding: Encoding) -> List<u8>? {
  var bytes = List<u8>()
  for c in word.chars {
    match encoding {
      :utf8 => bytes.extend("{c}")
      :utf16_le => bytes.put_le16(try u16.of(Int(c)))
      :utf16_be => bytes.put_be16(try u16.of(Int(c)))
      :latin_1 => bytes.push(try u8.of(Int(c)))
      :windows_1252 => bytes.push(try u8.of(windows_extras.get(c) else Int(c)))
    }
  }

  bytes
}

test "however a label is listed, it's found in each case, form and encoding" {
  forms = lower_forms + upper_forms
  (listed, stored) = (each(forms), each(forms))
  contents = encoded(stored, each(Encoding.all)) else return
  expect found(listed, contents) == listed
}

test "a label in mixed case is found as it's listed" {
  contents = encoded("\u{c9}t\u{ff}", each(Encoding.all)) else panic("it fits in any encoding")
  expect found("\u{c9}t\u{ff}", contents) is not none
}

test "each character that's only in Windows-1252 is found there, and isn't taken for another" {
  (listed, stored) = (each(windows_extras.keys()), each(windows_extras.keys()))
  contents = encoded("1{stored}1", :windows_1252) else panic("it's in Windows-1252")
  is_same = listed == stored
    or ["Šš", "Œœ", "Žž"].any(pair => { pair.contains("{listed}") and pair.contains("{stored}") })
  expect (found("1{listed}1", contents) is not none) == is_same
}

test "a label is found with a capital letter, in any alphabet" {
  expect found("плацебо", "Плацебо") == "плацебо"
}

test "a label is found as XMP escapes it" {
  expect found("R&D-007", "<rdf:li>R&amp;D-007</rdf:li>") == "R&D-007"
}

test "what can't be seen in a pasted label doesn't keep it from being found" {
  for listed in ["\u{202a}Formula A", "Formula\u{a0}A"] {
    expect found(listed, "Formula A") == listed
  }
}

// One phrase, as people capitalize it.
const phrases: List<Text> = [
  "été d'\"études\" & <élevé>",
  "Été d'\"études\" & <élevé>",
  "Été D'\"Études\" & <Élevé>",
  "ÉTÉ D'\"ÉTUDES\" & <ÉLEVÉ>",
]

// Returns the text as it's stored plainly, or by one of the programs that write XMP.
fn each_way_stored(text: Str) -> Text {
  element = text.replace("&", "&amp;").replace("<", "&lt;").replace(">", "&gt;")
  attribute = element.replace("\"", "&quot;")
  each(Text(text), element, attribute, attribute.replace("'", each("&#39;", "&apos;")))
}

test "however a phrase is typed or pasted, it's found however it's capitalized and stored" {
  typed = each(phrases)
  listed = each(typed, "\u{200e} {typed}\u{202c}", typed.replace(" ", "\u{ad}\u{202f}"))
  contents = encoded(each_way_stored(each(phrases)), each(Encoding.all)) else panic("it's Latin-1")
  expect found(listed, contents) == listed
}

type Zeros = Int where 0 <= it <= 400
type Escape = plain | named | decimal(Zeros) | lower_hex(Zeros) | upper_hex(Zeros)

fn in_xml(c: Char, escape: Escape) -> Text {
  entities = Map.of_pairs([('&', "amp"), ('<', "lt"), ('>', "gt"), ('"', "quot"), ('\'', "apos")])
  match escape {
    :plain => "{c}"
    :named => if entities.get(c) is some(name) { "&{name};" } else { "{c}" }
    :decimal(zeros) => "&#{"0".repeat(zeros)}{Int(c)};"
    :lower_hex(zeros) => "&#x{"0".repeat(zeros)}{Int(c).hex(1).lower_ascii()};"
    :upper_hex(zeros) => "&#x{"0".repeat(zeros)}{Int(c).hex(1).upper_ascii()};"
  }
}

type Escapes = List<Escape> where 1 <= it.size <= 12

// Writes each character in the next of these ways, going round them.
fn text_in_xml(text: Str, escapes: Escapes) -> Text {
  chars = text.char_list()
  List.filled_by(chars.size, at => in_xml(chars[at], escapes[at % escapes.size])).join("")
}

type Lead = Int where 0 <= it <= 700

test "however XML writes each character, a label is found where it starts" (
  escapes: Escapes,
  lead: Lead,
) {
  (listed, stored) = each(
    (each(phrases), each(phrases)),
    (Text("g\u{e9}l\u{fc}le"), each(lower_forms + upper_forms)),
    (Text("💊&#7"), Text("💊&#7")),
  )
  before = text_in_xml("x€<&".repeat(lead).first_bytes(lead), escapes)
  written = text_in_xml(stored, escapes)
  contents = "{before}{written} sugar &#115;ugar"
  expect Labels.parse("sugar\n{listed}").find(contents)
    == Finding { label: listed, start: before.size, end: before.size + written.size }
}

test "a label that's still being written is found once its last byte is" (escapes: Escapes) {
  labels = Labels.parse("placébo")
  contents = "<x>{text_in_xml("placébo", escapes)}"
  for checked in 0..contents.size by 1 + contents.size / 20 {
    expect labels.find_after(contents, contents.size - 1 - checked)
      == Finding { label: "placébo", start: 3, end: contents.size }
  }
}

const windows_phrases: List<Text> = [
  "œuf–šarže & l’haÿ",
  "Œuf–šarže & l’haÿ",
  "Œuf–Šarže & L’Haÿ",
  "ŒUF–ŠARŽE & L’HAŸ",
]

test "a phrase that needs Windows-1252 is found there in all the same forms" {
  typed = each(windows_phrases)
  listed = each(typed, "\u{200e}{typed}", typed.replace(" ", "\u{a0}"), unicode.nfd(typed))
  stored = each_way_stored(each(windows_phrases))
  contents = encoded(stored, :windows_1252) else panic("it's in Windows-1252")
  expect found(listed, contents) == listed
}

test "a label that needs its invisible characters is still found with them" {
  expect found("دارو\u{200c}نما", "دارو\u{200c}نما") is not none
}

test "a list's byte-order mark, line endings and stray spaces aren't part of its labels" {
  list = "\u{feff}one\r\n\r\n  two words\u{a0}\rthree"
  for label in ["one", "two words", "three"] { expect found(list, label) == label }
}

// How a person or a program may lay out a row of two labels.
table Layout | start: Str  | between: Str | end: Str {
  lines      | " "         | "\t\n"       | " \t"
  commas     | ""          | ","          | ""
  prose      | ""          | ", "         | ""
  trailing   | ""          | ",\n"        | ","
  semicolons | ""          | ";"          | ""
  columns    | ""          | "\t"         | ""
  quotes     | " \""       | "\"\n\""     | "\""
  rich_text  | "\{\\rtf1 " | "\\par\n"    | "}"
}

// No two of these join as a comma between digits, which would make them one label.
const names: List<Text> = ["placebo", "Lot 7", "N-2,4-DNP", "x1,2,3", "disc 5\"", "a\{\\rtf"]

test "however a list is laid out, it's refused or each of its labels is found" {
  (layout, one, other) = (each(Layout.all), each(names), each(names))
  list = "sugar\n{layout.start}{one}{layout.between}{other}{layout.end}\n"
  labels = Labels.parse(list) catch _ {
    expect layout is not :lines
    return
  }

  for label in [one, other] { expect labels.find(label) is not none }
}

// Few letters, so that labels overlap and nearly match.
table Letter | text: Str {
  a          | "a"
  capital_a  | "A"
  b          | "b"
}

type Word = List<Letter> where 1 <= it.size <= 5

fn spelled(letters: [Letter]) -> Text { letters.map(letter => letter.text).join("") }

test "matches a plain search" (first: Word, others: List<Word>, letters: List<Letter>) {
  listed = others.map(word => spelled(word)) + [spelled(first)]
  contents = spelled(letters)
  offsets = listed.filter_map(label => contents.lower_ascii().find_bytes(label.lower_ascii()))
  expect Labels.parse(listed.join("\n")).find(contents)?.start == offsets.min()
}

// Pieces of text that make labels, escapes and near misses, with what each means in XML.
table Piece | stored: Str     | meaning: Str {
  a         | "a"             | "a"
  b         | "B"             | "B"
  decimal_a | "&#65;"         | "A"
  hex_b     | "&#x062;"       | "b"
  wide      | "&#x20AC;"      | "€"
  ampersand | "&amp;"         | "&"
  lone      | "&"             | "&"
  unclosed  | "&#97 "         | "&#97 "
  unknown   | "&eacute;"      | "&eacute;"
  twice     | "&amp;#97;"     | "&#97;"
  too_high  | "&#4294967393;" | "&#4294967393;"
}

test "matches a plain search of what the XML means" (word: Word, pieces: List<Piece>) {
  label = "b{spelled(word)}"
  start = pieces.map(piece => piece.meaning).join("").lower_ascii().find_bytes(label.lower_ascii())
  var offset: Int? = none, stored = "", meant = 0
  for piece in pieces {
    if start == meant { offset = stored.size }
    stored.add(piece.stored)
    meant += piece.meaning.size
  }

  expect Labels.parse(label).find(stored)?.start == offset
}

test "a label is found whatever is around it" (label: Text, before: List<u8>, after: List<u8>) {
  if label.is_empty() { return }
  expect Labels.of([label]).find(concat([before, label, after])) is not none
}
