// Strips a TIFF. Its parts can be anywhere in the file, so the page is written afresh: its strips
// or tiles in order, then its directory, and then its settings' values.
import ./exif { Orientation }
import ./jpeg
import ./picture { Stripped, Unstrippable }
import ./tags { Directory, Field, File, Span }
import ./tiff_page { Page }
import ./tiff_thumbnails

// The strips or tiles, laid end to end for the new file.
data Pixels {
  bytes: List<u8> = [],
  blocks: List<Span> = [],         // where each one is in the new file
  moved: Map<Span, Span> = Map(),  // the same, by where it was in the old one
  had_notes: Bool = false,
}

// What a run of the file's bytes is used for.
type Use = structure | pixels | setting | note

pub fn strip(bytes: [u8]) -> Stripped {
  file = tags.open(bytes)
  (directory, has_thumbnails) = tiff_thumbnails.only_page(file)
  page = tiff_page.read(file, directory.entries)
  pixels = gather(page)
  has_gaps = check_layout(file, parts_of(page, directory, pixels))
  Stripped {
    bytes: tags.write(file.order, pixels.bytes, fields_for(page, pixels.blocks)),
    had_notes: has_thumbnails or has_gaps or pixels.had_notes or has_tagged_notes(page),
  }
}

// Blank tiles often share their bytes, and they still do in the new file.
fn gather(page: Page) -> Pixels {
  claim if succeeds { result.bytes.size <= page.file.bytes.size }

  var pixels = Pixels {}, room = page.file.bytes.size
  for block in page.blocks() {
    invariant pixels.bytes.size + room <= page.file.bytes.size

    if pixels.moved.get(block) is some(place) {
      pixels.blocks.push(place)
      continue
    }

    // Blocks that overlap could add up to far more than the file, and fill the memory.
    if block.size > room { fail Unstrippable {} }
    room -= block.size

    stored = page.file.bytes_in(block)
    kept = without_notes(page, stored)
    if kept != stored { pixels.had_notes = true }
    start = tags.to_u32(tags.header_size + pixels.bytes.size)
    place = Span { start, size: tags.to_u32(kept.size) }
    pixels.bytes.extend(kept)
    pixels.blocks.push(place)
    pixels.moved[block] = place
  }

  pixels
}

// JPEG is the one compression that has notes of its own. Damaged pixel data is copied as it's
// stored.
fn without_notes(page: Page, stored: [u8]) -> List<u8> {
  if page.is_jpeg() and jpeg.strip_part(stored) is some(stripped) { stripped } else { stored }
}

fn fields_for(page: Page, blocks: [Span]) -> List<Field> {
  order = page.file.order
  var fields = List<Field>()
  for setting in tiff_page.Setting.all {
    entry = page.settings.get(setting) else continue
    match setting {
      :strip_offsets | :tile_offsets => {
        fields.push(tags.longs(entry.tag, blocks.map(span => span.start), order))
      }
      :strip_sizes | :tile_sizes => {
        fields.push(tags.longs(entry.tag, blocks.map(span => span.size), order))
      }
      :orientation => if orientation_of(page) is some(turned) and turned != exif.upright {
        fields.push(exif.orientation_field(turned, order))
      }
      :jpeg_tables => {
        bytes = without_notes(page, page.file.bytes_in(entry.value))
        count = tags.to_u32(bytes.size)
        fields.push(Field { tag: entry.tag, type_code: entry.type_code, count, bytes })
      }
      else => {
        bytes = page.file.bytes_in(entry.value)
        fields.push(Field { tag: entry.tag, type_code: entry.type_code, count: entry.count, bytes })
      }
    }
  }

  fields
}

fn orientation_of(page: Page) -> Orientation? { Orientation.of(try page.number(:orientation)) }

fn has_tagged_notes(page: Page) -> Bool {
  if page.settings.get(:jpeg_tables) is some(entry) {
    stored = page.file.bytes_in(entry.value)
    if without_notes(page, stored) != stored { return true }
  }

  for _, entry in page.settings {
    // A short value leaves part of its entry unused.
    unused = page.file.bytes.slice(entry.value.end(), Int(entry.value.start) + tags.field_size)
    if unused is some(bytes) and bytes.any(byte => byte != 0) { return true }
  }

  not page.notes.is_empty() or (page.settings.has(:orientation) and orientation_of(page) is none)
}

// Returns all that the page takes up in the file, from first to last.
fn parts_of(page: Page, directory: Directory, pixels: Pixels) -> List<(Span, Use)> {
  var parts: List<(Span, Use)> = [
    (Span { start: 0, size: tags.header_size }, :structure),
    (directory.span, :structure),
  ]
  for block, _ in pixels.moved { parts.push((block, :pixels)) }
  for _, entry in page.settings {
    if entry.value.size > tags.field_size { parts.push((entry.value, :setting)) }
  }

  for entry in page.notes {
    if entry.value.size > tags.field_size { parts.push((entry.value, :note)) }
  }

  parts.sort_by_int(part => Int(part.0.start))
  parts
}

// Returns whether any bytes are unused. It fails if a part that stays overlaps another, since it
// would then carry some of that into the copy. Tags may share a whole value, as resolutions often
// do.
fn check_layout(file: File, parts: [(Span, Use)]) -> Bool {
  var kept: (Span, Use)? = none, latest: (Span, Use)? = none, has_gaps = false
  for part in parts {
    if clashes(if part.1 is :note { kept } else { latest }, part) { fail Unstrippable {} }
    end = latest?.0.end() else 0
    if is_gap(file, end, part.0.start) { has_gaps = true }
    if part.1 is not :note { kept = part }
    if part.0.end() > end { latest = part }
  }

  has_gaps or is_gap(file, latest?.0.end() else 0, file.bytes.size)
}

fn clashes(earlier: (Span, Use)?, later: (Span, Use)) -> Bool {
  (span, use) = earlier else return false
  is_shared_value = span == later.0 and use is :setting | :note and later.1 is :setting | :note
  later.0.start < span.end() and not is_shared_value
}

// The format asks for parts to be at even offsets, so a zero that's there for that isn't unused.
fn is_gap(file: File, start: Int, end: Int) -> Bool {
  start < end and not (end == start + 1 and end % 2 == 0 and file.bytes.get(start) == 0)
}
