import system { FakeDisk }
import ./sets { CodedCopy }

with Fs, Disk, FileInfo, FileControl = FakeDisk.new()

// Returns a source with one sample, which held `surveyed` when it was first searched.
fn source_of(surveyed: Str) -> Source {
  Source {
    tree: io.Folder.open_to_read("tree"),
    samples: [Sample { path: "1.jpg", size: surveyed.size, digest: sha256.sha256(surveyed) }],
    labels: Labels.parse("placebo"),
    extension: ".jpg",
    padded_size: none,
  }
}

fn write_one_copy(source: Source) {
  write_set(io.Folder.open_or_create("ann"), [CodedCopy { code: "B", sample: 0 }], source)
}

test "a sample is copied only if it's just as it was surveyed" {
  Fs.write_file("tree/1.jpg", each("picture 2", "picture 1 ", "picture", ""))
  expect write_one_copy(source_of("picture 1")) fails io.Error { reason: :changed, .. }
  expect io.read("ann/B.jpg").is_empty()
}

test "a label is caught as the copy is made, even if the survey let it through" {
  Fs.write_file("tree/1.jpg", "a placebo")
  expect write_one_copy(source_of("a placebo")) fails io.Error { reason: :changed, .. }
  expect io.read("ann/B.jpg").is_empty()
}

test "a sample that's saved again with the same bytes is copied" {
  Fs.write_file("tree/1.jpg", "picture 1")
  source = source_of("picture 1")
  io.save("tree/1.jpg", "picture 1")
  write_one_copy(source)
  expect io.read_text("ann/B.jpg") == "picture 1"
}
