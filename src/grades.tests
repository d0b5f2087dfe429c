fn row(code: Str, reviewer: Str = "ann", repeat_of: Text? = none) -> key.Row {
  key.Row { code, reviewer, sample: "sample {code}", repeat_of, sha256: "" }
}

fn entries(pairs: [(Str, Str)]) -> List<Entry> {
  pairs.map(((code, grade)) => Entry { code, grade })
}

test "a sheet that went through a spreadsheet is read" {
  sheet = "\u{feff}Notes;Grade ;CODE\r\n\"chipped; dull\"; 3,5 ;bb \r\n;;\r\n;;CC\r\n;4;\r\n"
  expect read_sheet(sheet) == entries([("BB", "3,5"), ("CC", ""), ("", "4")])
}

test "a sheet that's unclear is refused" {
  expect read_sheet("code,score\nBB,3\n") fails MissingColumn { name: "grade" }
  expect read_sheet("code,grade\nBB,3,5\n") fails csv.ParseError { line: 2, .. }
  expect read_sheet("code,grade,Grade\nBB,3,5\n") fails csv.ParseError { line: 1, .. }
}

test "each copy gets the grade for its code, in whatever order the sheets have them" {
  given = entries([("D", "2"), ("B", ""), ("B", "5"), ("D", "2"), ("D", "")])
  expect match_with_key([row("B"), row("C"), row("D")], given) == [
    Graded { row: row("B"), grade: "5" },
    Graded { row: row("C"), grade: none },
    Graded { row: row("D"), grade: "2" },
  ]
}

test "a grade that can't be placed is refused" {
  expect match_with_key([row("B")], entries([("C", "1")])) fails Mismatch.unknown_code("C")
  expect match_with_key([row("B")], entries([("B", "1"), ("B", "2")])) fails Mismatch.two_grades(
    "B"
  )
  expect match_with_key([row("B"), row("B")], []) fails Mismatch.twice_in_key("B")
}

test "a repeat counts only if both showings were graded" {
  rows = [
    row("B"),
    row("C"),
    row("D"),
    row("F", repeat_of: "B"),
    row("G", repeat_of: "C"),
    row("H", repeat_of: "D"),
    row("J", "bob"),
    row("K", "bob", repeat_of: "J"),
  ]
  given =
    entries([("B", "pass"), ("F", "Pass"), ("C", "pass"), ("G", "fail"), ("H", "1"), ("J", "1")])
  tallies = tally_by_reviewer(match_with_key(rows, given))
  expect tallies.get("ann") == Tally { copies: 6, graded: 5, pairs: 2, agreeing: 1 }
  expect tallies.get("bob") == Tally { copies: 2, graded: 1 }
}

test "no text makes the reader panic" (header: Bool, text: Text) {
  _ = read_sheet(if header { "code,grade\n" + text } else { text }) catch _ { [] }
}
