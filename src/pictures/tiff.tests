import cursor { ByteOrder }
import ./examples {
  Tag, ascii, blob, baseline, directory_at, fractions, gray_frame, gray_tags, gray_tags_with,
  gray_tiff, in_order, jpeg_of, longs, quantization, scan, segment, shorts, tagged, two_tiles,
}

// Returns the file with the last four bytes of a tag's entry replaced.
fn with_field(take file: List<u8>, tag: Int, field: [u8]) -> List<u8> {
  directory = Int(file.load_be32(4))
  for index in 0..file.load_be16(directory) {
    at = directory + 2 + 12 * index
    if file.load_be16(at) == tag { file[at + 8..at + 12].copy_from(field) }
  }

  file
}

// Every setting but those of tiles, of JPEG and of the orientation.
fn many_settings() -> List<Tag> {
  lone = [266, 284, 290, 292, 293, 317, 332, 334, 338, 339, 531, 32995, 32996]
  lone.map(id => shorts(id, [1])) + [
    shorts(259, [5]),
    shorts(291, [7; 256]),
    shorts(301, [7; 256]),
    fractions(318, [7; 4]),
    fractions(319, [7; 12]),
    shorts(320, [7; 768]),
    shorts(336, [0, 255]),
    fractions(340, [0, 1]),
    fractions(341, [1, 1]),
    shorts(342, [7; 6]),
    fractions(529, [7; 6]),
    shorts(530, [1, 1]),
    fractions(532, [7; 4]),
    blob(34675, "a profile"),
    longs(50674, [4, 0]),
  ]
}

test "a picture with no notes is unchanged, if it's laid out as the copies are" {
  order = each(ByteOrder.all)
  clean = each(
    gray_tiff(many_settings(), "abcd", order),
    gray_tiff([shorts(274, [6])], "abcd", order),
    gray_tiff(two_tiles(), "abcdefghijkl", order),
  )
  expect strip(clean) == Stripped { bytes: clean, had_notes: false }
}

type NoteTag = Int where 0 <= it <= 65535

test "any notes, anywhere, are stripped to the same bytes" (
  notes: List<(NoteTag, List<u8>)>,
  unused: (List<u8>, List<u8>, List<u8>),
  is_big: Bool,
  is_reversed: Bool,
) {
  order: ByteOrder = if is_big { :big } else { :little }
  (before, between, tail) = unused
  settings = [shorts(257, [4]), shorts(274, [8]), longs(279, [4, 4]), blob(34675, "a profile")]
  clean = gray_tiff(settings[..] + [longs(273, [8, 12])], "abcdefgh", order)

  // The second strip is stored first.
  offsets = shorts(273, [12 + before.size + between.size, 8 + before.size])
  var entries = gray_tags_with(settings[..] + [offsets])
  for (id, bytes) in notes {
    is_known = id == 330 or tiff_page.Setting.all.any(setting => setting.tag == id)
    entries.push(blob(if is_known { 700 } else { id }, bytes))
  }

  if is_reversed { entries.reverse() }
  stripped = strip(tagged(concat([before, "efgh", between, "abcd"]), entries, order) + tail)
  expect stripped.bytes == clean
  if not notes.is_empty() or max(before.size, between.size) > 1 or tail.size > 1 {
    expect stripped.had_notes
  }
}

test "another layout, an upright orientation or a zero for alignment isn't a note" {
  end = 8 + directory_at(8, gray_tags(), :big).size
  directory_first = directory_at(8, gray_tags_with([shorts(273, [end])]), :big)
  file = each(concat(["MM\0*\0\0\0\u{8}", directory_first, "abcd"]), gray_tiff([shorts(274, [1])]))
  expect strip(file) == Stripped { bytes: gray_tiff(), had_notes: false }

  odd = gray_tiff([shorts(259, [5]), longs(279, [3])], "abc")
  expect strip(odd) == Stripped { bytes: odd, had_notes: false }
}

test "unused bytes and an impossible orientation are notes" {
  file = each(
    gray_tiff([], "abcd\0\0"),
    gray_tiff([longs(273, [9])], "\0abcd"),
    concat([gray_tiff(), "\0"]),
    with_field(gray_tiff(), 296, "\0\u{2}27"),
    gray_tiff([shorts(274, [2027])]),
  )
  expect strip(file) == Stripped { bytes: gray_tiff(), had_notes: true }
}

test "blocks or values that share their bytes are kept" {
  strips = [shorts(257, [6]), longs(273, [8, 12, 8]), longs(279, [4, 4, 4])]
  shared = gray_tiff(strips, "abcdefgh")
  expect strip(shared) == Stripped { bytes: shared, had_notes: false }

  file = gray_tiff([fractions(286, [72, 1])])
  last_value = in_order(file.size - 8, 4, :big)
  expect strip(with_field(with_field(file, 282, last_value), 283, last_value)).bytes == gray_tiff()
}

test "nothing that stays can overlap a note or another part" {
  noted = gray_tiff([shorts(259, [5]), ascii(270, "Scope 2"), ascii(306, "2027:01:04")], "abcdefgh")
  (tag, number) = each(
    (273, 4),               // the pixels are in the header
    (279, 9),               // or run into the directory
    (273, noted.size - 8),  // or are in the date
    (282, noted.size - 8),  // and so is the resolution
    (306, 8),               // the date starts in the pixels
    (270, 10),
  )
  expect strip(noted).had_notes
  expect strip(with_field(noted, tag, in_order(number, 4, :big))) fails Unstrippable {}

  strips = [shorts(257, [4]), longs(273, [8, 10]), longs(279, [4, 4])]
  expect strip(gray_tiff(strips, "abcdef")) fails Unstrippable {}
}

test "notes may overlap each other" {
  noted = gray_tiff([ascii(305, "Scope 2"), ascii(306, "2027:01:04")])
  expect strip(with_field(noted, 305, in_order(noted.size - 9, 4, :big))).bytes == gray_tiff()
}

test "a file that's cut short is refused, and so is a BigTIFF" {
  whole = gray_tiff([ascii(306, "2027:01:04")], "abcd", each(ByteOrder.all))
  for size in 0..whole.size { expect strip(whole[..size]) fails Unstrippable {} }
  expect strip(gray_tiff().replace_first("*", "+")) fails Unstrippable {}
}

// Where the second directory is, in the files below.
const second = 400

// Returns a file with two directories, which ends with the bytes "tiny" at offset 800.
fn two_directories(first: [Tag], other: [Tag], is_chained: Bool, last_next: Int = 0) -> List<u8> {
  var file = if is_chained {
    tagged("abcd", first, next: second)
  } else {
    tagged("abcd", first + [longs(330, [second])])
  }

  file.grow_to(second, 0)
  file += directory_at(second, other, :big, last_next)
  file.grow_to(800, 0)
  concat([file, "tiny"])
}

fn each_thumbnail() -> List<Tag> {
  each(
    gray_tags_with([longs(254, [1]), longs(273, [800])]),
    gray_tags_with([shorts(255, [2]), longs(273, [800])]),
    [shorts(259, [6]), longs(513, [800]), longs(514, [4])].map(tag => tag),
  )
}

test "a thumbnail is a note, before or after the page or below it" {
  (one, other) = (gray_tags_with([longs(254, [0])]), each_thumbnail())
  is_chained = each(true, false)
  file = each(two_directories(one, other, is_chained), two_directories(other, one, is_chained))
  expect strip(file) == Stripped { bytes: gray_tiff(), had_notes: true }
  expect strip(file[..file.size - 1]) fails Unstrippable {}
}

test "a second page or a mask is refused, and so are two thumbnails with no page" {
  is_chained = each(true, false)
  other = gray_tags_with([longs(254, each([], [0], [2], [4])), longs(273, [800])])
  expect strip(two_directories(gray_tags(), other, is_chained)) fails Unstrippable {}

  small = each_thumbnail()
  expect strip(two_directories(small, small, is_chained)) fails Unstrippable {}
}

test "a lone directory is the page, however it's marked" {
  expect strip(gray_tiff([longs(254, [1])])) == Stripped { bytes: gray_tiff(), had_notes: true }
}

test "directories that loop or lead out of the file are refused" {
  file = two_directories(gray_tags(), each_thumbnail(), each(true, false), each(12, second, 4096))
  expect strip(file) fails Unstrippable {}
}

test "what follows an uncompressed strip's last row is a note" {
  expect strip(gray_tiff([longs(279, [8])], "abcd2027"))
    == Stripped { bytes: gray_tiff(), had_notes: true }
}

fn jpeg_compressed(in_tables: [u8], in_strip: [u8]) -> List<u8> {
  pixels = jpeg_of([in_strip, gray_frame(), scan([1])])
  tables = blob(347, jpeg_of([in_tables, quantization()]))
  gray_tiff([shorts(259, [7]), longs(279, [pixels.size]), tables], pixels)
}

test "the notes in JPEG-compressed strips and tables go" {
  (clean, note) = (jpeg_compressed("", ""), segment(each(0xfe, 0xe1), "Scope 2"))
  expect strip(clean) == Stripped { bytes: clean, had_notes: false }
  expect strip(each(jpeg_compressed(note, ""), jpeg_compressed("", note)))
    == Stripped { bytes: clean, had_notes: true }
}

test "damaged JPEG pixel data is copied as it's stored" {
  damaged = jpeg_compressed("", "stray bytes")
  expect strip(damaged) == Stripped { bytes: damaged, had_notes: false }
}

test "with any other compression, nothing is taken for JPEG" {
  pixels = baseline(segment(0xfe, "just pixels"))
  settings = [shorts(259, [5]), longs(279, [pixels.size])]
  expect strip(gray_tiff(settings[..] + [blob(347, "Scope 2")], pixels))
    == Stripped { bytes: gray_tiff(settings, pixels), had_notes: true }
}
