// Reads the file of grading instructions that every reviewer gets, and refuses one that they
// mustn't see.
import error
import io
import sha256
import unicode
import ./folders
import ./key
import ./labels { Labels }
import ./samples { HoldReason, Sample, file_name }

pub type Instructions { pub readonly name: Text, pub readonly contents: List<u8> }

// They have no label, even in their name, and aren't any sample's bytes.
pub spec fn Instructions.gives_nothing_away(self, labels: Labels, samples: [Sample]) -> Bool {
  labels.find(@name) is none
    and labels.find(@contents) is none
    and every sample in samples { sample.digest != sha256.sha256(@contents) }
}

// Reads the file just once, so that every reviewer gets the same bytes whatever happens to it
// later.
pub fn read(path: Path, tree: Path, labels: Labels, samples: [Sample]) -> Instructions {
  claim if succeeds {
    io.File.read_all.calls.size == 1
      and any io.File.read_all(_, _) returned whole { result.contents == whole }
  }

  claim if succeeds { result.gives_nothing_away(labels, samples) }

  file = io.open(path)
  if file.stat().kind is not :file { fail unusable(path, "it isn't a regular file") }
  if io.is_within(path, tree) { fail unusable(path, "it's inside the labeled tree") }
  name = Text(file_name(path.display()))
  check_name(path, name, labels)
  contents = file.read_all()
  check_contents(path, contents, labels, samples)
  Instructions { name, contents }
}

fn check_name(path: Path, name: Str, labels: Labels) {
  // A reviewer's own disk may ignore case, and so does `unblind` when it reads a code.
  caseless = unicode.name_key(name)
  if caseless == folders.sheet_name { fail unusable(path, "it has the sheet's name") }
  if folders.is_copy_name(caseless.upper_ascii()) {
    fail unusable(path, "its name could be taken for a copy's")
  }

  if labels.find(name) is some(finding) { fail unusable(path, "its name has {finding.label}") }
}

fn check_contents(path: Path, contents: [u8], labels: Labels, samples: [Sample]) {
  // Unlike in the tree, a key that has a label is reported as a key.
  if key.is_like_key(contents) { fail unusable(path, HoldReason.like_key.message()) }
  if labels.find(contents) is some(finding) {
    fail unusable(path, HoldReason.label(finding).message())
  }

  // A sample can have another name outside the tree.
  digest = sha256.sha256(contents)
  if samples.first_where(sample => sample.digest == digest) is some(same) {
    fail unusable(path, "it has the same bytes as the sample {same.path}")
  }
}

fn unusable(path: Path, reason: LogLine) -> error.Error {
  error.other("{path} can't be the instructions: {reason}")
}
