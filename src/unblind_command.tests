import unicode

// Each of a study's copies has its place in the key for a code and a sample.
fn key_of(copies: Size) -> List<key.Row> {
  List.filled_by(copies, at => key.Row {
    code: "C{at}",
    reviewer: "ann",
    sample: "{at.zero_pad(6)}.jpg",
    repeat_of: none,
    sha256: "",
  })
}

// Writes a sheet as a spreadsheet would, sorted the other way and with a column of notes.
fn sheet_of(given: [Text], separator: Str) -> Text {
  var sheet = ["code", "notes", "grade"].join(separator) + "\r\n"
  for at, grade in reverse given {
    sheet.add(["C{at}", "seen", "\"{grade.replace("\"", "\"\"")}\""].join(separator) + "\r\n")
  }

  sheet
}

fn expect_results(given: [Text], separator: Str) {
  entries = grades.read_sheet(sheet_of(given, separator))
  printed = csv.rows(table_of(grades.match_with_key(key_of(given.size), entries)), ',')
  expect printed.size == given.size + 1
  for at, row in printed[1..] {
    expect row[..4] == ["{at.zero_pad(6)}.jpg", "ann", "C{at}", ""]
    expect csv.unescape_formula(row[4]) == unicode.trim(given[at])
  }
}

test "any grade goes from its sheet to its sample's row, whole" (given: List<Text>) {
  expect_results(given, each(",", ";", "\t", "|"))
}

test "a grade may be long, or look like more rows" {
  awkward = ["chipped, ".repeat(100), "1\nC0,2", "a;b;c;d", "1\t2\t3\t4", "\"", "'=1", ""]
  expect_results(awkward.map(grade => Text(grade)), each(",", ";", "\t", "|"))
}

test "a grade of several lines doesn't change which separator is used" {
  expect_results([";\n;\n;a"], ",")
}
