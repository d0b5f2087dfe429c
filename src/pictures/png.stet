// Strips a PNG, which is a series of named chunks with the pixels in one run of them.
import crc
import ./exif { Orientation }
import ./picture { Stripped, Unstrippable }

const signature: [u8; 8] = [0x89, 'P', 'N', 'G', '\r', '\n', 0x1a, '\n']

// The chunks that stay, apart from the header, the pixels, the end and the orientation.
table Setting  | chunk_name: Str {
  palette      | "PLTE"
  transparency | "tRNS"
  resolution   | "pHYs"
  gamma        | "gAMA"
  primaries    | "cHRM"
  srgb         | "sRGB"
  profile      | "iCCP"
  precision    | "sBIT"
  code_points  | "cICP"
  display      | "mDCV"
  light_levels | "cLLI"
}

// A profile's name is free text, so each gets this one. The zeros end it and say how it's
// compressed.
const profile_start = "ICC Profile\0\0"

type Color = gray | rgb | indexed | gray_alpha | rgb_alpha

table color_of(code: u8, depth: u8) -> Color? {
  0 | 1 or 2 or 4 or 8 or 16 => :gray
  2 | 8 or 16                => :rgb
  3 | 1 or 2 or 4 or 8       => :indexed
  4 | 8 or 16                => :gray_alpha
  6 | 8 or 16                => :rgb_alpha
  _ | _                      => none
}

// `end` is the offset of the next chunk.
data Chunk { name: [u8], body: [u8], end: Size }

// What has been learned from the chunks on either side of the pixels.
data Found {
  color: Color,
  palette_colors: Size = 0,
  settings: List<Setting> = [],
  orientation: Orientation? = none,
  had_notes: Bool = false,
}

pub fn strip(file: [u8]) -> Stripped {
  // Only the orientation's chunk and the profile's name can grow.
  claim if succeeds { result.bytes.size <= file.size + 64 }

  if not file.starts_with(signature) { fail Unstrippable {} }
  header = chunk_at(file, signature.size)
  var found = Found { color: read_header(header) }
  var out = copy file[..header.end], pixels_start = header.end

  while not is_pixels_at(file, pixels_start) {
    invariant out.size <= pixels_start + if found.settings.has(:profile) { 12 } else { 0 }

    chunk = chunk_at(file, pixels_start)
    if setting_in(chunk) is some(setting) {
      add_chunk(edit out, chunk.name, found.keep(setting, chunk.body))
    } else {
      found.drop_note(chunk)
    }

    pixels_start = chunk.end
  }

  if found.color is :indexed and found.palette_colors == 0 { fail Unstrippable {} }
  pixels_end = end_of_pixels(file, pixels_start)

  var last = chunk_at(file, pixels_end)
  while last.name != "IEND".bytes {
    // Viewers differ on whether a setting counts here, so it can be neither moved nor dropped.
    if setting_in(last) is not none { fail Unstrippable {} }
    found.drop_note(last)
    last = chunk_at(file, last.end)
  }

  if not last.body.is_empty() { fail Unstrippable {} }
  if found.orientation is some(orientation) and orientation != exif.upright {
    add_chunk(edit out, "eXIf", exif.block_for(orientation))
  }

  out.extend(file[pixels_start..pixels_end])
  add_chunk(edit out, "IEND", [])
  Stripped { bytes: out, had_notes: found.had_notes or last.end < file.size }
}

// A chunk is the size of its body, its name, its body, and a checksum of the last two.
fn chunk_at(file: [u8], at: Size) -> Chunk {
  size = file.be32(at) else fail Unstrippable {}
  checked = file.slice(at + 4, at + 8 + size) else fail Unstrippable {}
  (name, body) = (checked[..4], checked[4..])
  is_sound = name.all(c => c.is_letter()) and file.be32(at + 8 + size) == crc.crc32(0, checked)
  if not is_sound { fail Unstrippable {} }
  Chunk { name, body, end: at + 12 + size }
}

fn add_chunk(edit out: List<u8>, name: [u8], body: [u8]) {
  out.put_be32(u32.of(body.size) else fail Unstrippable {})
  out.extend(name)
  out.extend(body)
  out.put_be32(crc.crc32(crc.crc32(0, name), body))
}

fn read_header(chunk: Chunk) -> Color {
  if chunk.name != "IHDR".bytes or chunk.body.size != 13 { fail Unstrippable {} }
  (width, height) = (chunk.body.load_be32(0), chunk.body.load_be32(4))
  if min(width, height) == 0 or max(width, height) >= 1 << 31 { fail Unstrippable {} }

  // The last three are the methods of compressing, filtering and interlacing.
  [depth, code, 0, 0, 0 | 1] = chunk.body[8..] else fail Unstrippable {}
  color_of(code, depth) else fail Unstrippable {}
}

fn is_pixels_at(file: [u8], at: Size) -> Bool { file.slice(at + 4, at + 8) == "IDAT".bytes }

fn end_of_pixels(file: [u8], start: Size) -> Size {
  var end = start, is_empty = true
  while is_pixels_at(file, end) {
    chunk = chunk_at(file, end)
    is_empty = is_empty and chunk.body.is_empty()
    end = chunk.end
  }

  if is_empty { fail Unstrippable {} }
  end
}

fn setting_in(chunk: Chunk) -> Setting? {
  Setting.all.first_where(setting => setting.chunk_name.bytes == chunk.name)
}

// Returns what stays of a setting's body.
fn Found.keep(edit self, setting: Setting, body: [u8]) -> List<u8> {
  if @settings.has(setting) or not @is_right_size(setting, body.size) { fail Unstrippable {} }
  @settings.push(setting)
  if setting is :palette { @palette_colors = body.size / 3 }
  if setting is not :profile { return body }

  compressed = body.cut(0).1?.strip_prefix([0]) else fail Unstrippable {}
  if not body.starts_with(profile_start) { @had_notes = true }
  concat([profile_start, compressed])
}

// A chunk that was any longer would have room for a note.
fn Found.is_right_size(self, setting: Setting, size: Size) -> Bool {
  match setting {
    :palette => @color is not (:gray | :gray_alpha) and size % 3 == 0 and 1 <= size / 3 <= 256
    :transparency => match @color {
      :gray => size == 2
      :rgb => size == 6
      :indexed => 1 <= size <= @palette_colors
      :gray_alpha | :rgb_alpha => false
    }
    :precision => size == match @color {
      :gray => 1
      :gray_alpha => 2
      :rgb | :indexed => 3
      :rgb_alpha => 4
    }
    :resolution => size == 9
    :gamma | :code_points => size == 4
    :primaries => size == 32
    :srgb => size == 1
    :profile => true
    :display => size == 24
    :light_levels => size == 8
  }
}

// Fails if the chunk isn't a note: if it's critical, which a capital says, or starts an animation.
fn Found.drop_note(edit self, chunk: Chunk) {
  if chunk.name.first() is some('A'..='Z') or chunk.name == "acTL".bytes { fail Unstrippable {} }
  if chunk.name == "eXIf".bytes and @orientation is none {
    block = chunk.body.strip_prefix(exif.prefix) else chunk.body
    @orientation = exif.orientation_in(block)
    if not exif.has_notes(block) { return }
  }

  @had_notes = true
}
