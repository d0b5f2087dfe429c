// The grading instructions, which every reviewer gets under their own name and with their own
// bytes.
import error
import io
import unicode
import ./folders
import ./labels { Labels }

pub type Instructions { pub readonly name: Text, pub readonly contents: List<u8> }

// Reads the file just once, so that every reviewer gets the same bytes whatever happens to it
// later.
pub fn read(path: Path, labels: Labels) -> Instructions {
  file = io.open(path)
  if file.stat().kind is not :file { fail unusable(path, "it isn't a regular file") }
  name = path.display().cut_last('/').1 else path.display()
  check_name(path, name, labels)
  contents = file.read_all()
  check_contents(path, contents, labels)
  Instructions { name, contents }
}

fn check_name(path: Path, name: Str, labels: Labels) {
  // A reviewer's own disk may ignore case, and so does `unblind` when it reads a code.
  caseless = unicode.name_key(name)
  if caseless == folders.sheet_name { fail unusable(path, "it has the sheet's name") }
  if folders.is_copy_name(caseless.upper_ascii()) {
    fail unusable(path, "its name could be taken for a copy's")
  }

  if labels.find(name) is some(finding) { fail unusable(path, "its name has {finding.label}") }
}

fn check_contents(path: Path, contents: [u8], labels: Labels) {
  if labels.find(contents) is some(finding) {
    fail unusable(path, "it has {finding.label} at byte {finding.offset}")
  }
}

fn unusable(path: Path, reason: LogLine) -> error.Error {
  error.other("{path} can't be the instructions: {reason}")
}
