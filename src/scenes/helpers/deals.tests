// Asks for a deal, and checks what it prints and leaves.
import codec
import sha256
import server/scenarios { read_file, read_file_bytes }
import ../../key
import ../../pictures/examples { gray_tiff, shorts }
import ./machine { files_below }

// Returns the arguments of a deal. With `repeats: none`, they leave that option out.
pub fn deal_args(
  tree: Str = "in",
  out: Str = "out",
  key: Str = "key.csv",
  labels: Str = "labels",
  reviewers: Str = "ann,bob",
  reviews: Int = 1,
  repeats: Int? = 0,
  options: Str = "",
) -> Text {
  repeats_option = if repeats is some(count) { "--repeats {count}" } else { "" }
  "deal {tree} --out {out} --key {key} --labels {labels} --reviewers '{reviewers}' "
    + "--reviews {reviews} {repeats_option} {options}"
}

// What a deal of the clean samples prints once it has read the tree, before it copies anything.
pub const held_back_line = "held back b/2.jpg: it has placebo at byte 11\n"

// How the report of a deal to Ann and Bob ends.
pub const one_each = "ann: 1 copy\nbob: 1 copy\n"
pub const two_each = "ann: 2 copies\nbob: 2 copies\n"

pub const unstrippable = "it isn't a picture that can be stripped"

pub fn saved_key() -> List<key.Row> {
  key.decode(read_file("key.csv") else panic("there's no key")) catch e { panic("{e}") }
}

pub fn dealt_copies(folder: Str) -> List<List<u8>> {
  files_below(folder)
    .filter(path => not path.ends_with("/grades.csv"))
    .map(path => { read_file_bytes(path) else panic("it was just listed") })
}

// Each of the clean samples has the first size, and each of their copies the second.
const picture_size = 18
const padded_size = 4118

// Returns the picture in a copy of a clean sample, and expects all of its filler to be there.
pub fn picture_at(path: Str) -> Text {
  bytes = read_file_bytes(path) else panic("there's no {path}")
  expect bytes.size == padded_size
  bytes[..picture_size].utf8_lossy()
}

// The name and the bytes of a deal's instructions.
pub type Instructions = (Str, [u8])

// Expects a reviewer's folder to have just a file for each of their codes in the key, a sheet of
// those codes, and any instructions.
pub fn expect_files(reviewer: Str, instructions: Instructions? = none, extension: Str = ".jpg") {
  folder = "out/{reviewer}/"
  codes = saved_key().filter(row => row.reviewer == reviewer).map(row => row.code)
  var others: List<Text> = ["grades.csv"]
  if instructions is some((name, contents)) {
    others.push(name)
    expect read_file_bytes(folder + name) == copy contents
  }

  expect codes.is_sorted()
  names = codes.map(code => code + extension) + others
  expect files_below(folder) == names.map(name => folder + name).sorted()
  expect read_file("{folder}grades.csv") == "code,grade\n" + codes.map(code => "{code},\n").join("")
}

// For a deal of the clean samples, also expects each copy to show the sample that the key says.
pub fn expect_whole_folder(reviewer: Str, instructions: Instructions? = none) {
  expect_files(reviewer, instructions)
  for row in saved_key().filter(row => row.reviewer == reviewer) {
    expect picture_at("out/{reviewer}/{row.code}.jpg") == "picture in/{row.sample}"
  }
}

// For a deal of the scope's tablets, expects each copy to be its sample's stripped picture, padded
// as for the largest of those.
pub fn expect_stripped(active: [u8] = gray_tiff(order: :little)) {
  placebo = gray_tiff([shorts(274, [6])], "efgh", :little)
  largest = max(active.size, placebo.size)
  for row in saved_key() {
    bytes = read_file_bytes("out/{row.reviewer}/{row.code}.tif") else panic("a copy is missing")
    expect bytes.starts_with(if row.sample.starts_with("active/") { active } else { placebo })
    expect bytes.size == largest + largest / 4 + 4096
    expect not bytes.contains("2027:") and not bytes.contains("Scope")
    original = read_file_bytes("tablets/{row.sample}") else panic("a sample is missing")
    expect row.sha256 == codec.hex(sha256.sha256(original))
  }
}
