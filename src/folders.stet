// Writes one reviewer's folder.
import io
import sha256
import ./labels { Labels }
import ./samples { Sample }
import ./sets { ReviewSet }

const sheet_name = "grades.csv"

// All that the copies are made from.
pub data Source { tree: io.Folder, samples: List<Sample>, labels: Labels, extension: Text }

// Fills an empty folder with the set's copies, and a sheet for their grades.
pub fn write_set(folder: io.Folder, set: ReviewSet, source: Source) {
  for shown in set {
    file = folder.create_new("{shown.code}{source.extension}", replacing: none, mode: 0o600)
    write_copy(take file, source.read(shown.sample))
  }

  folder.save_new(sheet_name, blank_sheet(set), durable: false)
}

// Reads a sample again, and fails unless it's still what the survey searched and the key records.
fn Source.read(self, number: Int) -> List<u8> {
  sample = @samples[number]
  contents = @tree.read(sample.path)
  if sha256.sha256(contents) != sample.digest { fail @tree.error(sample.path, :changed) }
  contents
}

// The bytes pass through this program on purpose. If the system were asked to copy the file, it
// might share the original's blocks, and a reviewer could see that.
fn write_copy(take file: io.File, contents: [u8]) {
  file.add(contents)
  file.close()
}

fn blank_sheet(set: ReviewSet) -> Text {
  "code,grade\n" + set.map(shown => "{shown.code},\n").join("")
}
