// Reads the labeled tree, and decides which of its files may be dealt.
import io
import sha256
import ./key
import ./labels { Finding, Labels }
import ./stripping

// `path` is relative to the top of the tree. `size` is that of a copy before it's padded, and
// `digest` is the original's.
pub data Sample { path: Text, size: Size, digest: [u8; 32] }
pub data HeldBack { path: Text, reason: HoldReason }
pub data Skipped { path: Text, reason: SkipReason }

pub type HoldReason = label(Finding) | like_key | unstrippable | label_once_stripped(Text)

pub fn HoldReason.message(self) -> LogLine {
  match self {
    :label(finding) => "it has {finding.label} at byte {finding.start}"
    :like_key => "it's a key, or has a key's columns"
    :unstrippable => "it isn't a picture that can be stripped"
    :label_once_stripped(label) => "it has {label} once stripped"
  }
}

// What a deal does about the notes in its pictures.
pub type Notes = keep | warn | strip

pub table SkipReason | message: LogLine {
  hidden             | "it's hidden"
  special            | "it isn't a regular file"
}

pub data Survey {
  samples: List<Sample> = [],
  held_back: List<HeldBack> = [],
  skipped: List<Skipped> = [],
  with_notes: Size = 0,  // how many of the samples to warn of
}

// Lists all that's below `tree`, without following a link or entering a hidden folder.
pub fn list(tree: io.Folder) -> List<io.Entry> { tree.walk(enter: path => not is_hidden(path)) }

// Returns the folders that `list` entered.
pub fn folders_in(entries: [io.Entry]) -> List<Text> {
  entries
    .filter(entry => entry.stat.kind is :folder and not is_hidden(entry.name))
    .map(entry => entry.name)
}

// Reads every file that `list` found. This comes before the deal, so that what's held back can't
// leave the sets uneven. It fails if anything can't be read.
pub fn survey(tree: io.Folder, entries: [io.Entry], labels: Labels, notes: Notes) -> Survey {
  var found = Survey {}
  for entry in entries {
    path = entry.name
    if is_hidden(path) {
      found.skipped.push(Skipped { path, reason: :hidden })
    } else if entry.stat.kind is :file {
      contents = tree.read(path)
      is_sample = found.add_file(path, contents, labels, notes)
      if is_sample and notes is :warn and has_notes(path, contents) { found.with_notes += 1 }
    } else if entry.stat.kind is not :folder {
      found.skipped.push(Skipped { path, reason: :special })
    }
  }

  found
}

// Returns whether the file became a sample.
fn Survey.add_file(edit self, path: Str, contents: [u8], labels: Labels, notes: Notes) -> Bool {
  // Whatever the options, a file that would unblind a reviewer is held back, and isn't a sample.
  claim if labels.find(contents) is not none or key.is_like_key(contents) {
    @samples == old @samples and @held_back.size == (old @held_back).size + 1
  }

  sample = as_sample(path, contents, labels, notes) catch HoldReason(reason) {
    @held_back.push(HeldBack { path, reason })
    return false
  }

  @samples.push(sample)
  true
}

// Fails with the first reason to hold the file back, if it has one.
fn as_sample(path: Str, contents: [u8], labels: Labels, notes: Notes) -> Sample {
  if labels.find(contents) is some(finding) { fail HoldReason.label(finding) }
  if key.is_like_key(contents) { fail HoldReason.like_key }
  var size = contents.size
  if stripped(path, contents, notes) is some(picture) {
    if labels.find(picture) is some(finding) { fail HoldReason.label_once_stripped(finding.label) }
    size = picture.size
  }

  Sample { path, size, digest: sha256.sha256(contents) }
}

// Returns what the deal strips this file to, or none if it deals files as they are. It fails if the
// file has to be stripped and can't be.
pub fn stripped(path: Str, contents: [u8], notes: Notes) -> List<u8>? {
  if notes is not :strip { return none }
  picture = stripping.strip(contents, extension_of(path)) else fail HoldReason.unstrippable
  picture.bytes
}

// Whether --strip would take a note out of this file.
fn has_notes(path: Str, contents: [u8]) -> Bool {
  stripping.strip(contents, extension_of(path))?.had_notes == true
}

pub fn file_name(path: Str) -> Str { path.cut_last('/').1 else path }

fn is_hidden(path: Str) -> Bool { file_name(path).starts_with(".") }

// Returns the ending that all the copies' names get, such as ".jpg". If the samples' own endings
// differ, they would tell the samples apart, so this returns none.
pub fn shared_extension(paths: [Text], labels: Labels) -> Text? {
  extension = extension_of(try paths.first())
  is_shared = paths.all(path => extension_of(path) == extension)
  if is_shared and labels.find(extension) is none { extension } else { none }
}

pub fn extension_of(path: Str) -> Text {
  ending = file_name(path).cut_last('.').1 else return ""
  match ending.lower_ascii() {
    "jpeg" => ".jpg"
    "tiff" => ".tif"
    other => ".{other}"
  }
}
