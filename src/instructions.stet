// The grading instructions, which every reviewer gets under their own name and with their own
// bytes.
import error
import io

pub type Instructions { pub readonly name: Text, pub readonly contents: List<u8> }

// Reads the file just once, so that every reviewer gets the same bytes whatever happens to it
// later.
pub fn read(path: Path) -> Instructions {
  file = io.open(path)
  if file.stat().kind is not :file { fail unusable(path, "it isn't a regular file") }
  name = path.display().cut_last('/').1 else path.display()
  Instructions { name, contents: file.read_all() }
}

fn unusable(path: Path, reason: LogLine) -> error.Error {
  error.other("{path} can't be the instructions: {reason}")
}
