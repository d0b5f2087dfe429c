// The key, which says what sample each code stands for. It's saved as CSV, with a row for each
// copy.
import codec
import csv
import ./samples { Sample }
import ./sets { CodedCopy, ReviewSet }

pub data Row {
  code: Text,
  reviewer: Text,
  sample: Text,      // its path in the labeled tree
  repeat_of: Text?,  // for a repeat, the code under which this reviewer sees the sample first
  sha256: Text,      // of the sample, so that it can be identified after a rename
}

pub Row is csv.Csv { is_saved = true }

spec fn names_earlier_copy(repeat_of: Text?, sample: Int, earlier: [CodedCopy]) -> Bool {
  match repeat_of {
    some(code) => any shown in earlier { shown.code == code and shown.sample == sample }
    none => every shown in earlier { shown.sample != sample }
  }
}

// Returns the key's rows for one reviewer's set.
pub fn rows_for(reviewer: Str, set: ReviewSet, samples: [Sample]) -> List<Row> {
  claim result.size == set.size
  claim every at, row in result {
    row.code == set[at].code
      and row.reviewer == reviewer
      and row.sample == samples[set[at].sample].path
      and row.sha256 == codec.hex(samples[set[at].sample].digest)
  }

  // A row is a repeat just if this reviewer has seen its sample before, and names that copy.
  claim every at, row in result { names_earlier_copy(row.repeat_of, set[at].sample, set[..at]) }

  var rows = List<Row>(), first_codes = Map<Int, Text>()
  for done, shown in set {
    invariant every number: Int {
      names_earlier_copy(first_codes.get(number), number, set[..done])
    }

    sample = samples[shown.sample]
    rows.push(Row {
      code: shown.code,
      reviewer,
      sample: sample.path,
      repeat_of: first_codes.get(shown.sample),
      sha256: codec.hex(sample.digest),
    })

    first_codes[shown.sample] = shown.code
  }

  rows
}

pub fn encode(rows: [Row]) -> Text {
  var writer = csv.Writer.for_programs(',', line_ending: :lf)
  writer.write_header<Row>()
  for row in rows {
    writer.write_record(row) catch _ { panic("any text can be written as CSV") }
  }

  writer.take_text()
}

pub fn decode(text: Str) -> List<Row> { csv.decode<Row>(text, ',') }

// Whether the first line names the columns that give the codes away. That goes for the results of
// `unblind` too, and for a key that a spreadsheet has saved with other separators or quotes.
pub fn is_like_key(contents: [u8]) -> Bool {
  header = contents.trim_start().cut('\n').0
  ["code", "reviewer", "sample", "repeat_of"].all(column => header.contains(column))
}
