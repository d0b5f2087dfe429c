import system { FakeDisk }
import ./sets { CodedCopy }

with Fs, Disk, FileInfo, FileControl = FakeDisk.new()

// Returns a source with one sample, which held `surveyed` when it was first searched.
fn source_of(surveyed: Str) -> Source {
  Source {
    tree: io.Folder.open_to_read("tree"),
    samples: [Sample { path: "1.jpg", size: surveyed.size, digest: sha256.sha256(surveyed) }],
    labels: Labels.parse("placebo"),
    extension: ".jpg",
    notes: :keep,
    padding: none,
    instructions: none,
  }
}

fn write_one_copy(source: Source) {
  write_folder(io.Folder.open_or_create("ann"), [CodedCopy { code: "B", sample: 0 }], source)
}

test "a sample is copied only if it's just as it was surveyed" {
  Fs.write_file("tree/1.jpg", each("picture 2", "picture 1 ", "picture", ""))
  expect write_one_copy(source_of("picture 1")) fails io.Error { reason: :changed, .. }
  expect io.read("ann/B.jpg").is_empty()
}

test "a label is caught as the copy is made, even if the survey let it through" {
  Fs.write_file("tree/1.jpg", "a placebo")
  expect write_one_copy(source_of("a placebo")) fails io.Error { reason: :changed, .. }
  expect io.read("ann/B.jpg").is_empty()
}

test "a sample that's saved again with the same bytes is copied" {
  Fs.write_file("tree/1.jpg", "picture 1")
  source = source_of("picture 1")
  io.save("tree/1.jpg", "picture 1")
  write_one_copy(source)
  expect io.read_text("ann/B.jpg") == "picture 1"
}

// So few letters make labels that filler would often have, or finish.
type Letter = Int where 0 <= it <= 2
type Word = List<Letter> where 1 <= it.size <= 3
type Words = List<Word> where 1 <= it.size <= 4

const letters: List<Text> = ["a", "é", "一"]

test "a padded copy has no label, whatever is listed and however its sample ends" (
  words: Words,
  ending: Word,
  cut: Letter,
) {
  spelled = (words + [ending]).map(word => word.map(letter => letters[letter]).join(""))
  labels = Labels.parse(spelled[..words.size].join("\n"))
  var units = List<u16>()
  units.extend_utf16(spelled[words.size])
  for stored in [copy spelled[words.size].bytes, units.flat_map(unit => copy unit.le_bytes()[..])] {
    contents = stored.first_items(max(stored.size - cut, 0))
    if labels.find(contents) is not none { continue }
    Fs.write_file("tree/1.jpg", contents)
    samples = [Sample { path: "1.jpg", size: contents.size, digest: sha256.sha256(contents) }]
    write_one_copy(Source {
      ..source_of(""),
      samples,
      labels,
      padding: Padding { size: 2000, max_zeros: 1900 },
    })

    written = io.read("ann/B.jpg")
    expect written.starts_with(contents) and written.size == 2000
    expect labels.find(written) is none
    io.remove_tree("ann")
  }
}

test "a sample isn't copied if any filler would finish a label" {
  Fs.write_file("tree/1.jpg", "N")

  // In UTF-16, these are N and then each of the 256 bytes.
  listed = List.filled_by(256, low => "{Char.of(u32(0x4e00 + low)) else panic("it's a letter")}")
  source = Source {
    ..source_of("N"),
    labels: Labels.parse(listed.join("\n")),
    padding: Padding { size: 1000, max_zeros: 500 },
  }

  expect write_one_copy(source) fails error.Error { .. }
  expect io.read("ann/B.jpg").is_empty()
}

test "copies are filled in the order of their codes, whatever their samples' order" {
  for name in ["0", "1", "2"] { Fs.write_file("tree/{name}", name) }
  samples = ["0", "1", "2"].map(path => Sample { path, size: 1, digest: sha256.sha256(path) })
  set = [("B", 1), ("C", 2), ("D", 1), ("F", 0)].map(((code, sample)) => CodedCopy { code, sample })
  write_folder(io.Folder.open_or_create("ann"), set, Source { ..source_of(""), samples })
  expect Disk.write_at.calls.flat_map(call => call.args.data).starts_with("1210")
}

// The instructions' name is checked as they're read, but B isn't a real code.
test "instructions don't replace a copy that has their name" {
  Fs.write_file("tree/1.jpg", "picture 1")
  Fs.write_file("docs/B.jpg", "a scale")
  given = instructions.read("docs/B.jpg", "tree", Labels.parse("placebo"), [])
  source = Source { ..source_of("picture 1"), instructions: given }
  expect write_one_copy(source) fails io.Error { reason: :exists, .. }
  expect io.read_text("ann/B.jpg") == "picture 1"
}

test "the even times and modes outlast a power cut" {
  Fs.write_file("tree/1.jpg", "picture 1")
  write_one_copy(source_of("picture 1"))
  Disk.restart(each(0..10))
  for (name, mode) in [("", 0o755), ("B.jpg", 0o444), ("grades.csv", 0o644)] {
    found = file_details.metadata_in(io.Folder.open_to_read("ann"), name) else panic("it's lost")
    expect found.mode == mode and found.modified == system.FileTime.from_seconds(946_684_800)
  }
}
