// Builds pictures for the tests, without any of the code that strips them.
import crc
import cursor { ByteOrder }

pub fn in_order(number: Int, size: Int, order: ByteOrder) -> List<u8> {
  lowest_first = List.filled_by(size, at => u8.wrap(number >> (8 * at)))
  if order is :big { lowest_first.reversed() } else { lowest_first }
}

// An entry of a directory. One whose type is 5 has two numbers for each fraction.
pub data Tag { id: Int, type_code: Int, numbers: List<Int> }

pub fn shorts(id: Int, numbers: [Int]) -> Tag { Tag { id, type_code: 3, numbers } }
pub fn longs(id: Int, numbers: [Int]) -> Tag { Tag { id, type_code: 4, numbers } }
pub fn fractions(id: Int, numbers: [Int]) -> Tag { Tag { id, type_code: 5, numbers } }

pub fn blob(id: Int, bytes: [u8]) -> Tag {
  Tag { id, type_code: 7, numbers: bytes.map(b => Int(b)) }
}

pub fn ascii(id: Int, text: Str) -> Tag { Tag { ..blob(id, "{text}\0"), type_code: 2 } }

// Returns a directory that's to go at this offset, with its long values after it.
pub fn directory_at(offset: Int, entries: [Tag], order: ByteOrder, next: Int = 0) -> List<u8> {
  var out = in_order(entries.size, 2, order), values = List<u8>()
  for entry in entries {
    size = match entry.type_code {
      3 => 2
      4 | 5 => 4
      else => 1
    }

    count = if entry.type_code == 5 { entry.numbers.size / 2 } else { entry.numbers.size }
    value = entry.numbers.flat_map(number => in_order(number, size, order))
    out += in_order(entry.id, 2, order) + in_order(entry.type_code, 2, order)
    out += in_order(count, 4, order)
    if value.size <= 4 {
      out += value + List.filled(4 - value.size, u8(0))
    } else {
      if values.size % 2 == 1 { values.push(0) }
      out += in_order(offset + 6 + 12 * entries.size + values.size, 4, order)
      values += value
    }
  }

  out + in_order(next, 4, order) + values
}

// Returns a TIFF, or a block of Exif, that has `body` at offset 8 and then one directory.
pub fn tagged(body: [u8], entries: [Tag], order: ByteOrder = :big, next: Int = 0) -> List<u8> {
  offset = 8 + body.size + body.size % 2
  concat([
    if order is :big { "MM\0*" } else { "II*\0" },
    in_order(offset, 4, order),
    body,
    List.filled(body.size % 2, u8(0)),
    directory_at(offset, entries, order, next),
  ])
}

pub fn camera_exif(orientation: Int, order: ByteOrder = :little) -> List<u8> {
  entries = [ascii(271, "Scope 2"), shorts(274, [orientation]), ascii(306, "2027:01:04 10:00:00")]
  tagged("", entries, order)
}

pub fn bare_exif(orientation: Int, order: ByteOrder = :big) -> List<u8> {
  tagged("", [shorts(274, [orientation])], order)
}

pub fn chunk(name: Str, body: [u8]) -> List<u8> {
  checked = concat([name, body])
  concat([in_order(body.size, 4, :big), checked, crc.crc32(0, checked).be_bytes()])
}

pub fn png_header(color: u8 = 3, depth: u8 = 8) -> List<u8> {
  chunk("IHDR", [0, 0, 0, 2, 0, 0, 0, 2, depth, color, 0, 0, 0])
}

pub fn png_of(chunks: [List<u8>]) -> List<u8> {
  concat([[0x89], "PNG\r\n\u{1a}\n", chunks.flat_map(each_chunk => each_chunk)])
}

pub fn segment(marker: u8, body: [u8]) -> List<u8> {
  concat([[0xff, marker], in_order(body.size + 2, 2, :big), body])
}

pub fn jpeg_of(segments: [List<u8>]) -> List<u8> {
  concat([[0xff, 0xd8], segments.flat_map(part => part), [0xff, 0xd9]])
}

pub fn quantization() -> List<u8> { segment(0xdb, concat([[0], [u8(1); 64]])) }

// `id` is 0 for the first DC table, and 0x10 for the first AC table.
pub fn huffman(id: u8) -> List<u8> { segment(0xc4, concat([[id, 1], [u8(0); 15], [0]])) }

pub fn gray_frame(marker: u8 = 0xc0) -> List<u8> { segment(marker, [8, 0, 8, 0, 8, 1, 1, 0x11, 0]) }

pub fn scan(pixels: [u8], first: u8 = 0, last: u8 = 63) -> List<u8> {
  segment(0xda, [1, 1, 0, first, last, 0]) + pixels
}

// Returns a baseline JPEG with these segments first.
pub fn baseline(headers: [u8]) -> List<u8> {
  jpeg_of([headers, quantization(), gray_frame(), huffman(0), huffman(0x10), scan([0x3f])])
}

// The tags of a gray picture of two pixels by two, whose one strip is at offset 8.
pub fn gray_tags() -> List<Tag> {
  [
    shorts(256, [2]),
    shorts(257, [2]),
    shorts(258, [8]),
    shorts(259, [1]),
    shorts(262, [1]),
    longs(273, [8]),
    shorts(277, [1]),
    shorts(278, [2]),
    longs(279, [4]),
    fractions(282, [72, 1]),
    fractions(283, [72, 1]),
    shorts(296, [2]),
  ]
}

// Returns those tags with some added or replaced. A change that has no numbers removes its tag.
pub fn gray_tags_with(changes: [Tag]) -> List<Tag> {
  others = gray_tags().filter(tag => changes.all(change => change.id != tag.id))
  (others + changes.filter(change => not change.numbers.is_empty())).sorted_by(tag => tag.id)
}

// Returns a TIFF that has those tags, and nothing else but its pixels.
pub fn gray_tiff(changes: [Tag] = [], pixels: [u8] = "abcd", order: ByteOrder = :big) -> List<u8> {
  tagged(pixels, gray_tags_with(changes), order)
}

// The changes that make it two tiles of three pixels by two, which have to be at offset 8.
pub fn two_tiles() -> List<Tag> {
  [
    shorts(256, [4]),
    longs(273, []),
    longs(278, []),
    longs(279, []),
    shorts(322, [3]),
    shorts(323, [2]),
    longs(324, [8, 14]),
    longs(325, [6, 6]),
  ]
}
