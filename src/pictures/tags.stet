// Directories of tagged values, which both a TIFF and a block of Exif are made of.
import cursor { ByteOrder }
import ./picture { Unstrippable }

pub const header_size = 8
pub const entry_size = 12

// A value of up to this many bytes is in its entry, and a longer one is wherever the entry says.
pub const field_size = 4

// The types of value that this program names.
pub const short: u16 = 3
const long: u16 = 4

pub data File { bytes: [u8], order: ByteOrder }

// A run of a file's bytes, as the file gives it. It may go past the end.
pub data Span { start: u32, size: u32 }

pub fn Span.end(self) -> Int { Int(@start) + @size }

pub data Entry { tag: u16, type_code: u16, count: u32, value: Span }

// `next` is the offset of the next directory, or 0.
pub data Directory { span: Span, entries: List<Entry>, next: u32 }

pub fn Directory.find(self, tag: u16) -> Entry? { @entries.first_where(entry => entry.tag == tag) }

// A value of an unknown type can't be found, so it's given no bytes.
table item_size(type_code: u16) -> u8 {
  1 or 2 or 6 or 7   => 1
  3 or 8             => 2
  4 or 9 or 11 or 13 => 4
  5 or 10 or 12      => 8
  else               => 0
}

pub fn open(bytes: [u8]) -> File {
  if bytes.starts_with("II*\0") { return File { bytes, order: :little } }
  if bytes.starts_with("MM\0*") { return File { bytes, order: :big } }
  fail Unstrippable {}
}

pub fn File.u16_at(self, at: Int) -> u16 {
  number = if @order is :big { @bytes.be16(at) } else { @bytes.le16(at) }
  number else fail Unstrippable {}
}

pub fn File.u32_at(self, at: Int) -> u32 {
  number = if @order is :big { @bytes.be32(at) } else { @bytes.le32(at) }
  number else fail Unstrippable {}
}

pub fn File.first_directory(self) -> u32 { @u32_at(4) }

pub fn File.bytes_in(self, span: Span) -> [u8] {
  @bytes.slice(span.start, span.end()) else fail Unstrippable {}
}

// Fails unless the file has all of the directory, and all of its values.
pub fn File.directory(self, start: u32) -> Directory {
  count = @u16_at(start)
  span = Span { start, size: u32(2 + entry_size * Int(count) + 4) }
  var entries = List<Entry>()
  for index in 0..count {
    entry = @entry(start, u16(index))
    if entry.value.end() > @bytes.size { fail Unstrippable {} }
    entries.push(entry)
  }

  Directory { span, entries, next: @u32_at(span.end() - 4) }
}

pub fn File.entry(self, directory: u32, index: u16) -> Entry {
  at = Int(directory) + 2 + entry_size * Int(index)
  (type_code, count, pointer) = (@u16_at(at + 2), @u32_at(at + 4), @u32_at(at + 8))
  size = to_u32(Int(count) * item_size(type_code))
  start = if size <= field_size { to_u32(at + 8) } else { pointer }
  Entry { tag: @u16_at(at), type_code, count, value: Span { start, size } }
}

// Returns one of an entry's values, and fails unless it's there and is an unsigned integer.
pub fn File.number(self, entry: Entry, index: u32 = 0) -> u32 {
  if index >= entry.count { fail Unstrippable {} }
  at = Int(entry.value.start) + Int(index) * item_size(entry.type_code)
  match entry.type_code {
    1 => u32(@bytes.get(at) else fail Unstrippable {})
    3 => u32(@u16_at(at))
    4 | 13 => @u32_at(at)
    else => fail Unstrippable {}
  }
}

pub fn File.span(self, offsets: Entry, sizes: Entry, index: u32) -> Span {
  Span { start: @number(offsets, index), size: @number(sizes, index) }
}

// No offset or size in a TIFF can be larger.
pub fn to_u32(number: Int) -> u32 { u32.of(number) else fail Unstrippable {} }

pub fn short_bytes(number: u16, order: ByteOrder) -> [u8; 2] {
  if order is :big { number.be_bytes() } else { number.le_bytes() }
}

fn long_bytes(number: u32, order: ByteOrder) -> [u8; 4] {
  if order is :big { number.be_bytes() } else { number.le_bytes() }
}

// A tag and its values, as they're to be written.
pub data Field { tag: u16, type_code: u16, count: u32, bytes: List<u8> }

pub fn longs(tag: u16, numbers: [u32], order: ByteOrder) -> Field {
  var bytes = List<u8>()
  for number in numbers { bytes.extend(long_bytes(number, order)) }
  Field { tag, type_code: long, count: to_u32(numbers.size), bytes }
}

// Returns a file with a header, then `body`, then one directory, and then its long values. The
// fields have to be in the order of their tags.
pub fn write(order: ByteOrder, body: [u8], fields: [Field]) -> List<u8> {
  claim if succeeds and fields.all(field => field.bytes.size <= field_size) {
    result.size == header_size + body.size.round_up(2) + 2 + entry_size * fields.size + 4
  }

  count = u16.of(fields.size) else fail Unstrippable {}
  directory = header_size + body.size.round_up(2)
  values_start = directory + 2 + entry_size * Int(count) + 4

  var out = List<u8>(), values = List<u8>()
  out.extend(if order is :big { "MM\0*" } else { "II*\0" })
  out.extend(long_bytes(to_u32(directory), order))
  out.extend(body)
  out.grow_to(directory, 0)
  out.extend(short_bytes(count, order))
  for field in fields {
    out.extend(short_bytes(field.tag, order))
    out.extend(short_bytes(field.type_code, order))
    out.extend(long_bytes(field.count, order))
    if field.bytes.size <= field_size {
      out.extend(field.bytes)
      out.grow_by(field_size - field.bytes.size, 0)
    } else {
      values.grow_by(values.size % 2, 0)
      out.extend(long_bytes(to_u32(values_start + values.size), order))
      values.extend(field.bytes)
    }
  }

  out.extend(long_bytes(0, order))
  out.extend(values)
  out
}
