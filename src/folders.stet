// Writes one reviewer's folder.
import error
import file_details
import io
import sha256
import system
import tasks
import ./instructions { Instructions }
import ./labels { Labels }
import ./padding { Padding }
import ./samples { Notes, Sample }
import ./sets { ReviewSet }
import ./stripping

pub const sheet_name = "grades.csv"

const copy_mode = 0o444
const sheet_mode = 0o644
const instructions_mode = 0o444
const folder_mode = 0o755

// The start of 2000 in UTC. Zip files and FAT disks can't hold a time before 1980.
const even_time_seconds = 946_684_800

// All that the folders are made from.
pub data Source {
  tree: io.Folder,
  samples: List<Sample>,
  labels: Labels,
  extension: Text,
  notes: Notes,
  padding: Padding?,
  instructions: Instructions?,
}

// Fills an empty folder with the set's copies, a sheet for their grades and any instructions, and
// makes it durable.
//
// A file's inode number, its place on the disk, and its birth and change times can't be set. So
// each pass goes in the order of the codes, which is random and which the reviewer knows anyway.
// The passes are separate so that the gaps between those times don't show how long each sample took
// to read, which would be less for a repeat.
pub fn write_folder(folder: io.Folder, set: ReviewSet, source: Source) {
  // The very bytes that are written have been searched, with their filler, whatever happened since
  // the survey.
  claim before write_copy(_, _, contents) { Labels.find(source.labels, contents) returned none }
  claim never uses Fs.write except [write_copy, write_sheet, write_instructions]

  // Each copy gets the bytes that the survey recorded for its code's sample, and none is left out.
  claim before write_copy(_, name, contents) {
    any shown in set {
      name == shown.code + source.extension and source.is_copy_of(shown.sample, contents)
    }
  }

  claim if succeeds {
    every shown in set { write_copy(name: shown.code + source.extension) returned _ }
  }

  claim if succeeds and source.instructions is some(instructions) {
    write_instructions(folder, instructions) returned _
  }

  names = set.map(shown => "{shown.code}{source.extension}")
  for name in names {
    folder.create_new(name, replacing: none, mode: 0o600).close()
  }

  for at, name in names {
    stop_if_canceled(folder)
    write_copy(folder, name, source.copy_of(set[at].sample))
  }

  for name in names { even_out(folder, name, copy_mode) }

  write_sheet(folder, set)
  even_out(folder, sheet_name, sheet_mode)
  if source.instructions is some(instructions) {
    write_instructions(folder, instructions)
    even_out(folder, instructions.name, instructions_mode)
  }

  folder.sync_tree()

  // This comes last because the sync lists the folder, which moves its access time.
  even_out(folder, "", folder_mode)
  folder.sync()
}

pub fn is_copy_name(name: Str) -> Bool { sets.is_code(name.cut('.').0) }

// Ctrl-C is only noticed at a wait, and copying small files has none.
fn stop_if_canceled(folder: io.Folder) {
  if not tasks.yield_now() { fail folder.error("", :canceled) }
}

fn even_out(folder: io.Folder, name: Str, mode: Int) {
  require 0 <= mode <= 0o777

  time = system.FileTime.from_seconds(even_time_seconds)
  file_details.set_metadata(folder, name, mode: mode, modified: time, accessed: time)
}

// The bytes are the sample's picture, and then just enough filler to reach any padded size.
spec fn Source.is_copy_of(self, number: Int, contents: [u8]) -> Bool {
  @samples.get(number) is some(sample)
    and sample.size <= contents.size
    and contents.size == (@padding?.size else sample.size)
    and @is_picture_of(sample, contents[..sample.size])
}

// The bytes are the sample's own, or what stripping makes of them if the deal asks for that.
spec fn Source.is_picture_of(self, sample: Sample, picture: [u8]) -> Bool {
  if @notes is not :strip { return sample.digest == sha256.sha256(picture) }
  any original: List<u8> {
    sample.digest == sha256.sha256(original)
      and stripping.strip(original, samples.extension_of(sample.path))?.bytes == picture
  }
}

// Reads a sample again, and fails unless it's still what the survey searched and the key records.
fn Source.copy_of(self, number: Int) -> List<u8> {
  claim if succeeds { @is_copy_of(number, result) }

  sample = @samples[number]
  var contents = @tree.read(sample.path)
  if sha256.sha256(contents) != sample.digest { fail @tree.error(sample.path, :changed) }
  stripped = samples.stripped(sample.path, contents, @notes) catch _ {
    fail @tree.error(sample.path, :changed)
  }

  if take stripped is some(picture) { contents = picture }
  if contents.size != sample.size { fail @tree.error(sample.path, :changed) }
  if @padding is some(wanted) {
    contents = wanted.pad(contents, @labels)
      else fail error.other("{sample.path} can't be padded without making a label. Try --exact")
  }

  if @labels.find(contents) is not none { fail @tree.error(sample.path, :changed) }
  contents
}

// The bytes pass through this program on purpose. If the system were asked to copy the file, it
// might share the original's blocks, and a reviewer could see that.
fn write_copy(folder: io.Folder, name: Str, contents: [u8]) {
  // Nothing is added to what was searched.
  claim before io.File.add(_, added) { added == contents and io.File.add never called }

  file = folder.open_to_write(name, create: false, durable: false)
  file.add(contents)
  file.close()
}

fn write_sheet(folder: io.Folder, set: ReviewSet) {
  file = folder.create_new(sheet_name, replacing: none, mode: 0o600)
  file.add("code,grade\n" + set.map(shown => "{shown.code},\n").join(""))
  file.close()
}

// This fails if the name is taken, even on a disk that treats two spellings as one name.
fn write_instructions(folder: io.Folder, instructions: Instructions) {
  // All their bytes, and no others, go into a new file that has their name.
  claim never uses Fs.write except [io.File.add]
  claim if succeeds { io.File.add returned _ }
  claim before io.File.add(written, added) {
    added == instructions.contents
      and io.File.add never called
      and any io.Folder.create_new(_, name, _, _, _) returned created {
        name == instructions.name and identical(created, written)
      }
  }

  file = folder.create_new(instructions.name, replacing: none, mode: 0o600)
  file.add(instructions.contents)
  file.close()
}
