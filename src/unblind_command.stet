// The unblind command, which prints the returned grades beside the samples that they're for.
import csv
import error
import io
import ./grades { Entry, Graded }
import ./key

// Returns whether every copy has a grade.
pub fn run(key_path: Path, sheets: [Path]) -> Bool {
  claim never uses files except [files.read]

  rows = read_key(key_path)
  results = grades.match_with_key(rows, sheets.flat_map(sheet => read_sheet(sheet)))
  io.write_stdout(table_of(results))

  for reviewer, tally in grades.tally_by_reviewer(results) {
    progress = "{tally.graded} of {tally.copies} graded"
    agreement = "{tally.agreeing} of {tally.pairs} repeats agree"
    io.print_error("{reviewer}: {progress}, and {agreement}")
  }

  results.all(graded => graded.grade is not none)
}

fn read_key(path: Path) -> List<key.Row> {
  text = io.read_text(path)
  key.decode(text) catch e { fail error.other("{path} isn't a key: {e}") }
}

fn read_sheet(path: Path) -> List<Entry> {
  text = io.read_text(path)
  grades.read_sheet(text) catch e { fail error.other("{path}: {e}") }
}

// The grades come from outside, so they're written in a way that a spreadsheet won't run.
fn table_of(results: [Graded]) -> Text {
  var writer = csv.Writer.for_people(',', line_ending: :lf)
  writer.write_row(["sample", "reviewer", "code", "repeat_of", "grade"])
  for graded in results.sorted_by(graded => (graded.row.sample[..], graded.row.reviewer[..])) {
    row = graded.row
    writer.write_row([
      row.sample,
      row.reviewer,
      row.code,
      row.repeat_of else "",
      graded.grade else "",
    ])
  }

  writer.take_text()
}
