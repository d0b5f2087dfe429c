// Which reviewer gets which samples, and how the key records that.
import codec
import sha256
import server/scenarios { CommandResult, read_file, read_file_bytes, run_command, write_file }
import ../key
import ../main { clean_samples, with_tool }
import ./helpers/deals { deal_args, expect_whole_folder, held_back_line, saved_key }
import ./helpers/machine { expect_refusal, files_below }
import ./helpers/studies { write_tablets }

test "a deal gives each clean sample to two reviewers, under the codes in its key" with scenarios {
  with_tool(() => {
    expect run_command(deal_args(reviewers: "ann,bob,cy", reviews: 2, repeats: 1))
      == CommandResult {
        stdout: held_back_line
          + "3 samples dealt, 1 held back, 0 skipped\nann: 3 copies\nbob: 3 copies\ncy: 3 copies\n",
      }

    for reviewer in ["ann", "bob", "cy"] { expect_whole_folder(reviewer) }
    rows = saved_key()
    expect rows.size == 9 and rows.count(row => row.repeat_of is not none) == 3
    for path in clean_samples {
      expect Set.of(rows.filter(row => "in/{row.sample}" == path).map(row => row.reviewer)).size
        == 2
    }
  })
}

// Some of these names start with others, and sort between a folder and its subfolders.
table Place | prefix: Str {
  top       | "study/"
  a         | "study/a/"
  a_dash    | "study/a-1/"
  a_x       | "study/a/x/"
  ab        | "study/ab/"
}

type Few = Int where 1 <= it <= 4
type Batches = List<(Place, Few)> where 1 <= it.size <= 5
type Repeats = Int where 0 <= it <= 2

// Each of this study's samples holds its own path, so a copy says what it is without the key.
fn write_study(batches: Batches) -> List<Text> {
  var paths = List<Text>()
  for (place, size) in batches {
    for _ in 0..size { paths.push("{place.prefix}{paths.size}.jpg") }
  }

  for path in paths { write_file(path, path) }
  paths
}

// Returns what a reviewer finds in their folder, as a code and a sample's path for each copy.
fn copies_of(reviewer: Str) -> List<(Text, Text)> {
  folder = "out/{reviewer}/"
  files_below(folder).filter(path => path != "{folder}grades.csv").map(path => {
    (Text(path.trim_prefix(folder).trim_suffix(".jpg")), read_file(path) else panic("no {path}"))
  })
}

// Returns the key's rows for a reviewer, worked out from their folder alone.
fn rows_from_folder(reviewer: Str) -> List<key.Row> {
  copies = copies_of(reviewer)
  List.filled_by(copies.size, at => {
    (code, path) = copies[at]
    key.Row {
      code,
      reviewer,
      sample: path.trim_prefix("study/"),
      repeat_of: copies[..at].first_where(earlier => earlier.1 == path)?.0,
      sha256: codec.hex(sha256.sha256(path)),
    }
  })
}

test "the folders of any study are balanced, have their repeats and match the key" (
  batches: Batches,
  reviewers: Few,
  wanted: Few,
  repeats: Repeats,
) with scenarios {
  with_tool(() => {
    paths = write_study(batches)
    names = List.filled_by(reviewers, number => "r{number}")
    reviews = min(wanted, reviewers)
    command = deal_args(
      "study",
      reviewers: names.join(","),
      reviews: reviews,
      repeats: repeats,
      options: "--exact",
    )
    if paths.size * reviews / reviewers < repeats {
      expect_refusal(command, "--repeats is too high")
      return
    }

    expect run_command(command).exit_code == 0
    seen = names.map(name => Set.of(copies_of(name).map(shown => shown.1)))
    for path in paths { expect seen.count(samples => samples.has(path)) == reviews }
    for place in Place.all {
      shares = seen.map(samples => samples.count(path => path.starts_with(place.prefix)))
      expect shares.all(one => shares.all(other => one <= other + 1))
    }

    rows = names.flat_map(name => rows_from_folder(name))
    expect saved_key() == rows
    expect Set.of(rows.map(row => row.code)).size == rows.size
    expect Set.of(rows.filter_map(row => row.repeat_of)).size == repeats * reviewers
    for name in names {
      expect rows.count(row => row.reviewer == name and row.repeat_of is not none) == repeats
    }
  })
}

test "the only active photograph reaches each reviewer's folder in some deal" with scenarios {
  with_tool(() => {
    write_tablets(".jpg")
    write_file("tablets/placebo/2.jpg", "the third")
    var folders = Set<Text>()
    for round in 0..60 {
      deal =
        deal_args("tablets", out: "round{round}", key: "key{round}.csv", reviewers: "ann,bob,cy")
      expect run_command(deal) == CommandResult {
        stdout: "3 samples dealt, 0 held back, 0 skipped\nann: 1 copy\nbob: 1 copy\ncy: 1 copy\n",
      }

      for name in ["ann", "bob", "cy"] {
        for path in files_below("round{round}/{name}/") {
          if read_file_bytes(path) is some(bytes) and bytes.starts_with("one") { folders.add(name) }
        }
      }
    }

    expect folders.size == 3
  })
}
