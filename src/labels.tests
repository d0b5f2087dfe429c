fn found(list: Str, contents: [u8]) -> Text? { Labels.parse(list).find(contents)?.label }

test "the first label in the file is reported, with its offset" {
  labels = Labels.parse("placebo\nFormula-B\n")
  expect labels.find("xx FORMULA-b placebo") == Finding { label: "Formula-B", offset: 3 }
  expect labels.find("Formula-A placeb") is none
  expect labels.find("") is none
}

test "a label is found in each encoding that a picture's notes use" {
  expect found("Lot7", "l\0o\0t\07\0") == "Lot7"
  expect found("Lot7", "\0L\0O\0T\07") == "Lot7"
  expect found("Gélule", "GÉLULE") == "Gélule"
  expect found("Gélule", "ge\u{301}lule") == "Gélule"
  expect found("Gélule", concat(["G", [0xe9], "lule"])) == "Gélule"
  expect found("Gélule", "Gelule") is none
}

test "a list's byte-order mark, line endings and stray spaces aren't part of its labels" {
  list = "\u{feff}one\r\n\r\n  two words\u{a0}\rthree"
  for label in ["one", "two words", "three"] { expect found(list, label) == label }
}

test "a list that would hold nothing back is refused" {
  expect Labels.parse(" \n\n") fails BadList.no_labels
  expect Labels.parse("l\0o\0t\0") fails BadList.not_text
  expect Labels.parse([0xff, 0xfe, 'l', 0]) fails BadList.not_text
}

// Few letters, so that labels overlap and nearly match.
table Letter | text: Str {
  a          | "a"
  capital_a  | "A"
  b          | "b"
}

type Word = List<Letter> where 1 <= it.size <= 5

fn spelled(letters: [Letter]) -> Text { letters.map(letter => letter.text).join("") }

test "matches a plain search" (first: Word, others: List<Word>, letters: List<Letter>) {
  listed = others.map(word => spelled(word)) + [spelled(first)]
  contents = spelled(letters)
  offsets = listed.filter_map(label => contents.lower_ascii().find_bytes(label.lower_ascii()))
  expect Labels.parse(listed.join("\n")).find(contents)?.offset == offsets.min()
}

test "a label is found whatever is around it" (label: Text, before: List<u8>, after: List<u8>) {
  if label.is_empty() { return }
  expect Labels.of([label]).find(concat([before, label, after])) is not none
}
