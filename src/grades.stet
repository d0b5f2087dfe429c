// Reads the sheets that reviewers return, and matches their grades with the key.
import csv
import unicode
import ./key

const separators: List<csv.Separator> = [',', ';', '\t', '|']

// One row of a sheet. The grade is any text, and is empty if the reviewer gave none.
pub data Entry { code: Text, grade: Text }

// A copy, with the sample that it shows and the grade that it got.
pub data Graded { row: key.Row, grade: Text? }

pub data MissingColumn { name: Text }

MissingColumn is Shown {
  fn text(self) -> LogLine { "it has no column named {@name}" }
}

pub type Mismatch = unknown_code(Text) | two_grades(Text) | twice_in_key(Text)

Mismatch is Shown {
  fn text(self) -> LogLine {
    match self {
      :unknown_code(code) => "the code {code} isn't in this key"
      :two_grades(code) => "the code {code} has two different grades"
      :twice_in_key(code) => "the key is damaged: it has the code {code} twice"
    }
  }
}

// Allows for what a spreadsheet or its user may have done: another separator, more columns, empty
// rows, and changes of case or spacing.
pub fn read_sheet(text: Str) -> List<Entry> {
  var sheet = open_sheet(text, separator_of(text))
  code_column = column(sheet.names, "code")
  grade_column = column(sheet.names, "grade")

  var entries = List<Entry>()
  while sheet.next() {
    code = unicode.trim(sheet.row[code_column]).upper_ascii()
    grade = unicode.trim(sheet.row[grade_column])
    if code != "" or grade != "" { entries.push(Entry { code, grade }) }
  }

  entries
}

fn open_sheet(text: Str, separator: csv.Separator) -> csv.Reader {
  var sheet = csv.named_reader(text, separator)
  sheet.rename_columns(name => unicode.trim(name).lower_ascii())
  sheet
}

// The header decides, since a grade can hold any text and so mislead a guess from the rows. If no
// separator gives it both columns, the guess only serves to say what's wrong.
fn separator_of(text: Str) -> csv.Separator {
  for separator in separators {
    sheet = open_sheet(text, separator) catch _ { continue }
    if sheet.names.has("code") and sheet.names.has("grade") { return separator }
  }

  csv.guess_separator(text)
}

fn column(names: [Text], name: Text) -> Int { names.find(name) else fail MissingColumn { name } }

spec fn can_be_placed(entries: [Entry], rows: [key.Row]) -> Bool {
  every entry in entries {
    rows.any(row => row.code == entry.code) and every other in entries {
      other.code != entry.code
        or other.grade == entry.grade
        or other.grade == ""
        or entry.grade == ""
    }
  }
}

// Returns each of the key's rows with its grade. It fails rather than guess what an entry means.
pub fn match_with_key(rows: [key.Row], entries: [Entry]) -> List<Graded> {
  claim if succeeds {
    result.size == rows.size and every at, graded in result { graded.row == rows[at] }
  }

  // No grade is made up, or put against another code.
  claim if succeeds {
    every graded in result {
      if graded.grade is some(grade) {
        any entry in entries { entry.code == graded.row.code and entry.grade == grade }
      }
    }
  }

  // No grade is dropped.
  claim if succeeds {
    every entry in entries {
      entry.grade == "" or any graded in result {
        graded.row.code == entry.code and graded.grade == entry.grade
      }
    }
  }

  // It refuses just a code that stands for two samples or for none, or that has two grades.
  claim succeeds == (rows.all_distinct(row => row.code) and can_be_placed(entries, rows))

  var codes = Set<Text>()
  for done, row in rows {
    invariant every code: Text {
      codes.has(code) == rows[..done].any(past => past.code == code)
    }

    if codes.has(row.code) { fail Mismatch.twice_in_key(row.code) }
    codes.add(row.code)
  }

  var given = Map<Text, Text>()
  for done, entry in entries {
    invariant every past in entries[..done] {
      codes.has(past.code) and (past.grade == "" or given.get(past.code) == past.grade)
    }

    invariant every code, grade in given {
      grade != "" and any past in entries { past.code == code and past.grade == grade }
    }

    if not codes.has(entry.code) { fail Mismatch.unknown_code(entry.code) }
    if entry.grade == "" { continue }
    if given.get(entry.code) is some(earlier) and earlier != entry.grade {
      fail Mismatch.two_grades(entry.code)
    }

    given[entry.code] = entry.grade
  }

  rows.map(row => Graded { row, grade: given.get(row.code) })
}

// How much one reviewer has graded. `pairs` counts the repeats that got a grade both times, and
// `agreeing` those that got the same one.
pub data Tally { copies: Int = 0, graded: Int = 0, pairs: Int = 0, agreeing: Int = 0 }

pub fn tally_by_reviewer(results: [Graded]) -> Map<Text, Tally> {
  grades = Map.of(results, graded => (graded.row.code, graded.grade))
  var tallies = Map<Text, Tally>()
  for graded in results {
    edit tally = tallies.get_or_insert(graded.row.reviewer, Tally {})
    tally.copies += 1
    grade = graded.grade else continue
    tally.graded += 1
    first_code = graded.row.repeat_of else continue
    some(some(first_grade)) = grades.get(first_code) else continue
    tally.pairs += 1
    if unicode.lower(first_grade) == unicode.lower(grade) { tally.agreeing += 1 }
  }

  tallies
}
