// Strips a JPEG, which is a series of segments that each begin with a marker.
import ./exif { Orientation }
import ./jpeg_coding { Coding }
import ./picture { Stripped, Unstrippable }

const start_of_image: [u8; 2] = [0xff, 0xd8]
const end_marker: u8 = 0xd9
const scan_marker: u8 = 0xda
const jfif_marker: u8 = 0xe0
const exif_marker: u8 = 0xe1
const profile_marker: u8 = 0xe2
const adobe_marker: u8 = 0xee
const comment_marker: u8 = 0xfe

const profile_prefix = "ICC_PROFILE\0"

// Adobe's header, with the usual version and no flags, up to its color transform.
const adobe_start = "Adobe\0\u{64}\0\0\0\0"

// The file has it from `start` to `end`, which takes in a scan's pixel data.
data Segment { marker: u8, body: [u8], start: Size, end: Size }

// All that stays of a JPEG.
data Parts {
  jfif: List<u8>? = none,
  orientation: Orientation? = none,
  profile: List<List<u8>> = [],  // the bodies of its pieces
  adobe: List<u8>? = none,
  coded: List<u8> = [],  // the frame, tables and scans, as they were stored
  had_notes: Bool = false,
}

// How many bytes the parts take in a file, apart from the orientation.
spec fn Parts.size(self) -> Int {
  (if @jfif is some(body) { 4 + body.size } else { 0 })
    + @profile.sum(body => 4 + body.size)
    + (if @adobe is some(body) { 4 + body.size } else { 0 })
    + @coded.size
}

pub fn strip(file: [u8]) -> Stripped {
  // Only the orientation's segment can grow.
  claim if succeeds { result.bytes.size <= file.size + 64 }

  var coding = Coding.new()
  parts = read(file, segment => coding.add(segment.marker, segment.body))
  if not coding.is_whole() { fail Unstrippable {} }
  write(parts)
}

// Strips a strip, a tile or the shared tables of a JPEG-compressed TIFF, any of which is only part
// of a picture. Returns none if it's damaged.
pub fn strip_part(part: [u8]) -> List<u8>? {
  claim if result is some(stripped) { stripped.size <= part.size }

  write(Parts { ..read(part, _ => {}), orientation: none }).bytes catch _ { none }
}

// Whether the file starts as a JPEG, and can't be followed from there to an end marker. A thumbnail
// or a comment may have the same two bytes, so looking for them wouldn't do.
pub fn lacks_end(file: [u8]) -> Bool {
  if not file.starts_with(start_of_image) { return false }
  var at: Size = start_of_image.size
  loop {
    segment = segment_at(file, at) catch _ { return true }
    if segment.marker == end_marker { return false }
    at = segment.end
  }
}

// `check` is given each of the segments that stay as they were stored.
fn read(file: [u8], check: fn(Segment) fails Unstrippable) -> Parts {
  claim if succeeds { result.size() + 4 <= file.size }

  if not file.starts_with(start_of_image) { fail Unstrippable {} }
  var parts = Parts {}, at: Size = start_of_image.size, has_scan = false
  loop {
    invariant parts.size() + 2 <= at

    segment = segment_at(file, at)
    if segment.start > at { parts.had_notes = true }
    at = segment.end
    match segment.marker {
      jpeg.end_marker => break
      // Viewers have settled the colors and the orientation by the first scan.
      0xe0..=0xef if not has_scan => parts.add_header(segment.marker, segment.body)
      0xe0..=0xef | jpeg.comment_marker => parts.had_notes = true
      else => {
        check(segment)
        parts.coded.extend(file[segment.start..segment.end])
      }
    }

    if segment.marker == scan_marker { has_scan = true }
  }

  if at < file.size { parts.had_notes = true }
  parts
}

// A segment is 0xff, its marker, and its body after a length that counts itself. Any number of
// unused 0xff bytes may come first.
fn segment_at(file: [u8], at: Size) -> Segment {
  var start = at
  while file.be16(start) == 0xffff { start += 1 }
  [0xff, marker] = file.slice(start, start + 2) else fail Unstrippable {}
  if marker == end_marker { return Segment { marker, body: [], start, end: start + 2 } }
  if marker is 0..=0xbf | 0xd0..=0xd8 { fail Unstrippable {} }

  body_end = start + 2 + (file.be16(start + 2) else fail Unstrippable {})
  body = file.slice(start + 4, body_end) else fail Unstrippable {}
  end = if marker == scan_marker { end_of_scan(file, body_end) } else { body_end }
  Segment { marker, body, start, end }
}

// Pixel data runs up to the first marker that isn't a restart. A zero after 0xff makes it data.
fn end_of_scan(file: [u8], start: Size) -> Size {
  var at = start
  loop {
    end = at + (file[at..].find(0xff) else fail Unstrippable {})
    at = end + 1
    while file.get(at) == 0xff { at += 1 }
    if file.get(at) is some(0 | 0xd0..=0xd7) { continue }
    if end == start { fail Unstrippable {} }
    return end
  }
}

// Keeps what's needed of an application's segment. Its body begins by saying what it is.
fn Parts.add_header(edit self, marker: u8, body: [u8]) {
  if marker == jfif_marker and body.starts_with("JFIF\0") and body.size >= 14 and @jfif is none {
    kept = concat([body[..12], [0, 0]])  // The last two are a thumbnail's width and height.
    if body != kept { @had_notes = true }
    @jfif = kept
  } else if marker == exif_marker and body.starts_with(exif.prefix) and @orientation is none {
    block = body[exif.prefix.size..]
    if exif.has_notes(block) { @had_notes = true }
    @orientation = exif.orientation_in(block)
  } else if marker == profile_marker and body.starts_with(profile_prefix) {
    if @profile.size == 255 { fail Unstrippable {} }  // A byte can't number any more pieces.
    @profile.push(body)
  } else if marker == adobe_marker and body.starts_with("Adobe") and body.size >= 12 {
    kept = concat([adobe_start, [body[11]]])
    if body != kept or @adobe is not none { @had_notes = true }
    @adobe = kept  // Decoders go by the last one.
  } else {
    @had_notes = true
  }
}

// The headers go in one order, since where they were may have depended on the notes.
fn write(parts: Parts) -> Stripped {
  claim if succeeds {
    result.bytes.size <= parts.size() + 4 + if parts.orientation is none { 0 } else { 64 }
  }

  var out = copy start_of_image[..]
  if parts.jfif is some(body) { add_segment(edit out, jfif_marker, body) }
  if parts.orientation is some(orientation) and orientation != exif.upright {
    add_segment(edit out, exif_marker, concat([exif.prefix, exif.block_for(orientation)]))
  }

  // Each piece of a profile has its number, from 1, and then how many there are.
  count = u8.of(parts.profile.size) else fail Unstrippable {}
  pieces = parts.profile.sorted()
  spec before = out.size
  for done, piece in pieces {
    invariant out.size == before + pieces[..done].sum(body => 4 + body.size)

    if not piece.starts_with(concat([profile_prefix, [u8(done + 1), count]])) {
      fail Unstrippable {}
    }

    add_segment(edit out, profile_marker, piece)
  }

  if parts.adobe is some(body) { add_segment(edit out, adobe_marker, body) }
  out.extend(parts.coded)
  out.extend([0xff, end_marker])
  Stripped { bytes: out, had_notes: parts.had_notes }
}

fn add_segment(edit out: List<u8>, marker: u8, body: [u8]) {
  out.extend([0xff, marker])
  out.put_be16(u16.of(body.size + 2) else fail Unstrippable {})
  out.extend(body)
}
