// The grading instructions, which every reviewer gets under their own name and with their own
// bytes.
import error
import io
import unicode
import ./folders

pub type Instructions { pub readonly name: Text, pub readonly contents: List<u8> }

// Reads the file just once, so that every reviewer gets the same bytes whatever happens to it
// later.
pub fn read(path: Path) -> Instructions {
  file = io.open(path)
  if file.stat().kind is not :file { fail unusable(path, "it isn't a regular file") }
  name = path.display().cut_last('/').1 else path.display()
  check_name(path, name)
  Instructions { name, contents: file.read_all() }
}

// A reviewer's own disk may ignore case, and so does `unblind` when it reads a code.
fn check_name(path: Path, name: Str) {
  caseless = unicode.name_key(name)
  if caseless == folders.sheet_name { fail unusable(path, "it has the sheet's name") }
  if folders.is_copy_name(caseless.upper_ascii()) {
    fail unusable(path, "its name could be taken for a copy's")
  }
}

fn unusable(path: Path, reason: LogLine) -> error.Error {
  error.other("{path} can't be the instructions: {reason}")
}
