import ./examples {
  bare_exif, baseline, camera_exif, gray_frame, huffman, jpeg_of, quantization, scan, segment,
}

fn jfif(thumbnail: [u8] = "\0\0") -> List<u8> {
  segment(0xe0, concat(["JFIF\0", [1, 2, 1, 0, 72, 0, 72], thumbnail]))
}

fn exif_segment(block: [u8]) -> List<u8> { segment(0xe1, concat(["Exif\0\0", block])) }

fn piece(number: u8, of: u8) -> List<u8> {
  segment(0xe2, concat(["ICC_PROFILE\0", [number, of], "piece {number}"]))
}

fn adobe(transform: u8) -> List<u8> {
  segment(0xee, concat(["Adobe", [0, 100, 0, 0, 0, 0, transform]]))
}

// Everything that stays of a progressive picture, in the order that it's written.
fn clean_parts() -> List<List<u8>> {
  [
    jfif(),
    exif_segment(bare_exif(6)),
    piece(1, 2),
    piece(2, 2),
    adobe(1),
    quantization(),
    gray_frame(0xc2),
    huffman(0),
    segment(0xdd, [0, 1]),
    scan([1, 0xff, 0, 0xd9, 0xff, 0xd0, 2, 0xff, 0xff, 0xd1, 0xff, 0], last: 0),
    huffman(0x10),
    scan([3], first: 1),
  ]
}

test "a picture with no notes is unchanged" {
  clean = each(jpeg_of(clean_parts()), baseline(""))
  expect strip(clean) == Stripped { bytes: clean, had_notes: false }
}

type Note = comment(List<u8>) | application(u8, List<u8>) | date | thumbnail | fill

fn bytes_of(note: Note) -> List<u8> {
  match note {
    :comment(text) => segment(0xfe, text)
    :application(number, body) => segment(0xe0 + number % 16, concat(["http://", body]))
    :date => exif_segment(camera_exif(6))
    :thumbnail => segment(0xe0, concat(["JFXX\0", [0x10], baseline("")]))
    :fill => [0xff]
  }
}

test "any notes, anywhere, are stripped to the same bytes" (
  notes: List<(u8, Note)>,
  tail: List<u8>,
) {
  var parts = clean_parts()
  for (place, note) in notes { parts.insert(place % (parts.size + 1), bytes_of(note)) }
  had_notes = not notes.is_empty() or not tail.is_empty()
  expect strip(jpeg_of(parts) + tail) == Stripped { bytes: jpeg_of(clean_parts()), had_notes }
}

test "the headers' order isn't a note, and doesn't show" {
  var parts = clean_parts()
  parts.swap(each(0..5), each(0..5))
  expect strip(jpeg_of(parts)) == Stripped { bytes: jpeg_of(clean_parts()), had_notes: false }
}

test "a header keeps only what's needed" {
  (noted, clean) = each(
    (jfif("\u{1}\u{1}rgb"), jfif()),
    (jfif("\0\02027"), jfif()),
    (jfif() + segment(0xe0, "JFIF\0Scope 2, 2027"), jfif()),
    (segment(0xee, "Adobe2027-1\u{2}, Scope 2"), adobe(2)),
    (adobe(1) + adobe(0), adobe(0)),
    (concat([segment(0xe0, "JFIF\02027"), segment(0xee, "Adobe2027")]), List<u8>()),
  )
  expect strip(baseline(noted)) == Stripped { bytes: baseline(clean), had_notes: true }
}

test "just the first orientation stays of Exif" {
  orientation = each(1..=8)
  bytes = baseline(if orientation == 1 { [] } else { exif_segment(bare_exif(orientation)) })
  (headers, had_notes) = each(
    (exif_segment(camera_exif(orientation, each(:big, :little))), true),
    (exif_segment("broken") + exif_segment(bare_exif(orientation)), true),
    (exif_segment(bare_exif(orientation)) + exif_segment(bare_exif(3)), true),
    (exif_segment(bare_exif(orientation, :little)), false),
  )
  expect strip(baseline(headers)) == Stripped { bytes, had_notes }
}

test "a header that comes after a scan is a note" {
  clean = clean_parts()[5..]
  late = clean_parts()[each(0..5)]
  expect strip(jpeg_of(clean + [late])) == Stripped { bytes: jpeg_of(clean), had_notes: true }
}

test "a file that's cut short is refused, even just after a thumbnail's end" {
  whole = jpeg_of([bytes_of(:thumbnail)] + clean_parts())
  for size in 0..whole.size { expect strip(whole[..size]) fails Unstrippable {} }
}

test "stray bytes, a wrong length or an incomplete profile are refused" {
  headers: List<u8> = each(
    concat([jfif(), "2027"]),
    concat([[0xff, 0xfe, 0, 1]]),
    concat([[0xff, 0xd8, 0, 2]]),
    concat([[0xff, 0xd0, 0, 2]]),
    piece(1, 2),
    piece(1, 2) + piece(1, 2),
    piece(0, 1),
    List.filled(256, piece(1, 0)).flat_map(part => part),
  )
  expect strip(baseline(headers)) fails Unstrippable {}
}

fn tables() -> List<u8> { quantization() + huffman(0) + huffman(0x10) }

fn color_frame(ids: [u8; 3] = [1, 2, 3]) -> List<u8> {
  segment(0xc0, [8, 0, 8, 0, 8, 3, ids[0], 0x22, 0, ids[1], 0x11, 0, ids[2], 0x11, 0])
}

fn scan_of(ids: [u8]) -> List<u8> {
  segment(0xda, concat([[u8(ids.size)], ids.flat_map(id => concat([[id, 0]])), [0, 63, 0]])) + [1]
}

fn frame_without_height() -> List<u8> { segment(0xc0, [8, 0, 0, 0, 8, 1, 1, 0x11, 0]) }

test "the less usual ways to code a picture are kept" {
  refinement = segment(0xda, [1, 1, 0x33, 0, 0, 0x10]) + [1]  // It uses neither of its tables.
  wide_table = segment(0xdb, concat([[0x10], [u8(1); 128], [1], [u8(1); 64]]))
  clean = jpeg_of([
    each(
      tables() + color_frame() + scan_of([1, 2, 3]),
      tables() + color_frame() + scan_of([1]) + scan_of([2, 3]),
      tables() + color_frame([1, 1, 1]) + scan_of([1, 1, 1]),
      wide_table + huffman(0) + huffman(0x10) + gray_frame(0xc1) + scan([1]),
      tables() + frame_without_height() + scan([1]) + segment(0xdc, [0, 8]),
      quantization() + huffman(0) + gray_frame(0xc2) + scan([1], last: 0) + refinement,
    ),
  ])
  expect strip(clean) == Stripped { bytes: clean, had_notes: false }
}

test "a picture is refused if it lacks a part, or if one has bytes to spare" {
  var parts: List<List<u8>> = [
    quantization(),
    gray_frame(),
    huffman(0),
    huffman(0x10),
    segment(0xdd, [0, 1]),
    scan([]),
  ]
  expect not strip(jpeg_of([parts.flat_map(part => part) + [1]])).had_notes
  at = each(0..parts.size)
  if each(false, true) {
    parts[at] = segment(parts[at][1], concat([parts[at][4..], each("\0", "2027")]))
  } else if parts.remove(at)[1] == 0xdd {
    return  // The restart interval is optional.
  }

  expect strip(jpeg_of([parts.flat_map(part => part) + [1]])) fails Unstrippable {}
}

test "a picture is refused unless it's one whole frame, baseline or progressive" {
  file = jpeg_of([
    each(
      tables(),
      tables() + gray_frame(),
      tables() + gray_frame() + scan([]),
      tables() + scan([1]) + gray_frame(),
      tables() + gray_frame() + scan([1]) + gray_frame() + scan([1]),
      tables() + gray_frame() + scan_of([2]),
      tables() + color_frame() + scan_of([1, 2]),
      tables() + frame_without_height() + scan([1]),
      tables() + gray_frame() + scan([1]) + segment(0xdc, "27"),
      tables() + gray_frame() + segment(0xf0, "2027") + scan([1]),
      tables() + gray_frame(0xc3) + scan([1]),
      tables() + gray_frame(0xc9) + scan([1]),
    ),
  ])
  expect strip(file) fails Unstrippable {}
}
