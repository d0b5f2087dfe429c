import file_details
import system { FakeDisk }

with Fs, Disk, FileInfo, FileControl = FakeDisk.new()

fn survey_tree() -> Survey {
  tree = io.Folder.open_to_read("tree")
  survey(tree, list(tree), Labels.parse("placebo"), :keep)
}

test "a file is held back for a label in its bytes, and not for one in its name" {
  Fs.write_file("tree/placebo/1.jpg", "clean")
  Fs.write_file("tree/active/2.jpg", "no Placebo")
  expect survey_tree() == Survey {
    samples: [Sample { path: "placebo/1.jpg", size: 5, digest: sha256.sha256("clean") }],
    held_back: [
      HeldBack {
        path: "active/2.jpg",
        reason: :label(Finding { label: "placebo", start: 3, end: 10 }),
      },
    ],
  }
}

test "hidden files, links and pipes are skipped" {
  Fs.write_file("tree/.thumbnails/1.jpg", "small")
  Fs.write_file("tree/a/.DS_Store", "names")
  Fs.write_file("elsewhere/1.jpg", "outside")
  file_details.make_symlink("../elsewhere", "tree/link")
  file_details.make_pipe("tree/pipe", 0o600)
  expect survey_tree() == Survey {
    skipped: [
      Skipped { path: ".thumbnails", reason: :hidden },
      Skipped { path: "a/.DS_Store", reason: :hidden },
      Skipped { path: "link", reason: :special },
      Skipped { path: "pipe", reason: :special },
    ],
  }
}

test "what can't be read stops the survey" {
  Fs.write_file("tree/a/1.jpg", "secret")
  Fs.denied = [each("tree/a", "tree/a/1.jpg")]
  expect survey_tree() fails io.Error { reason: :denied, .. }
}

test "an extension is kept only if it says nothing about any sample" {
  labels = Labels.parse("placebo")
  expect shared_extension(["a/1.JPG", "b.2/x.y.jpeg"], labels) == ".jpg"
  expect shared_extension(["a/1.TIFF", "b/1.tif"], labels) == ".tif"
  expect shared_extension(["a.1/x", "b"], labels) == ""
  expect shared_extension(["a/1.jpg", "b/1.png"], labels) is none
  expect shared_extension(["a/1.jpg", "b/1"], labels) is none
  expect shared_extension(["1.placebo"], labels) is none
}
