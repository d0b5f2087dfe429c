import ./examples { bare_exif, camera_exif, chunk, png_header, png_of }

fn pixels() -> List<u8> {
  chunk("IDAT", "first") + chunk("IDAT", "") + chunk("IDAT", "second")
}

fn end() -> List<u8> { chunk("IEND", "") }

// Everything that stays, in the order that it's written.
fn clean_parts() -> List<List<u8>> {
  [
    png_header(),
    chunk("gAMA", [0, 0, 177, 143]),
    chunk("cHRM", [u8(7); 32]),
    chunk("sRGB", [0]),
    chunk("iCCP", "ICC Profile\0\0compressed"),
    chunk("sBIT", [5, 6, 5]),
    chunk("cICP", [1, 13, 0, 1]),
    chunk("mDCV", [u8(7); 24]),
    chunk("cLLI", [u8(7); 8]),
    chunk("PLTE", "redtan"),
    chunk("tRNS", [0, 128]),
    chunk("pHYs", [0, 0, 11, 19, 0, 0, 11, 19, 1]),
    pixels(),
    end(),
  ]
}

fn gray_with(before: [u8], after: [u8] = []) -> List<u8> {
  png_of([png_header(color: 0), before, pixels(), after, end()])
}

test "a picture with no notes is unchanged" {
  clean = png_of(clean_parts())
  expect strip(clean) == Stripped { bytes: clean, had_notes: false }
}

const note_names = ["tEXt", "zTXt", "iTXt", "tIME", "eXIf", "bKGD", "hIST", "sPLT", "prVt", "caBX"]

test "any notes, anywhere, are stripped to the same bytes" (notes: List<(u8, u8, List<u8>)>) {
  var parts = clean_parts()
  for (place, name, body) in notes {
    is_after_end = place % parts.size == parts.size - 1
    parts[place % parts.size] += chunk(note_names[name % note_names.size], body)
    if is_after_end { parts[place % parts.size] += body }
  }

  expect strip(png_of(parts))
    == Stripped { bytes: png_of(clean_parts()), had_notes: not notes.is_empty() }
}

test "a profile's name is a note" {
  expect strip(gray_with(chunk("iCCP", "Scope 2\0\0compressed")))
    == Stripped { bytes: gray_with(chunk("iCCP", "ICC Profile\0\0compressed")), had_notes: true }
}

test "just the orientation stays of Exif, wherever that is" {
  orientation = each(1..=8)
  bytes = gray_with(if orientation == 1 { [] } else { chunk("eXIf", bare_exif(orientation)) })
  (block, had_notes) = each(
    (camera_exif(orientation), true),
    (concat(["Exif\0\0", camera_exif(orientation, :big)]), true),
    (bare_exif(orientation, :little), false),
  )
  expect strip(gray_with(chunk("eXIf", block))) == Stripped { bytes, had_notes }
  expect strip(gray_with([], chunk("eXIf", block))) == Stripped { bytes, had_notes }
  expect strip(gray_with(chunk("eXIf", block), chunk("eXIf", bare_exif(3))))
    == Stripped { bytes, had_notes: true }
}

test "each type of color can have its own settings" {
  (color, depth, settings) = each(
    (0, 1, chunk("sBIT", "1") + chunk("tRNS", "12")),
    (2, 16, chunk("sBIT", "123") + chunk("PLTE", "red") + chunk("tRNS", "123456")),
    (3, 4, chunk("PLTE", [u8(7); 48])),
    (4, 8, chunk("sBIT", "12")),
    (6, 8, chunk("sBIT", "1234")),
  )
  clean = png_of([png_header(u8(color), u8(depth)), settings, pixels(), end()])
  expect strip(clean).bytes == clean
}

test "a file that's cut short, or has any byte changed, is refused" {
  var parts = clean_parts()
  parts.insert(1, chunk("tEXt", "Comment\0Scope 2"))
  whole = png_of(parts)
  for at in 0..whole.size {
    expect strip(whole[..at]) fails Unstrippable {}
    var damaged = copy whole
    damaged[at] ^= 0x20
    expect strip(damaged) fails Unstrippable {}
  }
}

test "a chunk that stays can't be longer, repeated or after the pixels" {
  var parts = clean_parts()
  at = each(0..parts.size - 2)
  part = copy parts[at]
  name = part[4..8].utf8_lossy()
  match each(0..3) {
    0 if name == "iCCP" => parts[at] = chunk(name, "no end to the name")
    0 => parts[at] = chunk(name, concat([part[8..part.size - 4], "2027"]))
    1 => parts.insert(at, part)
    else => parts.insert(parts.size - 2, parts.remove(at))
  }

  expect strip(png_of(parts)) fails Unstrippable {}
}

test "a broken structure, an unknown critical chunk or an animation is refused" {
  file = each(
    gray_with(chunk("NEWS", "")),
    gray_with([], chunk("NEWS", "")),
    gray_with(chunk("acTL", [0, 0, 0, 2, 0, 0, 0, 0])),
    gray_with(chunk("te5t", "")),
    gray_with(chunk("PLTE", "red")),
    gray_with([], chunk("tEXt", "a\0b") + chunk("IDAT", "more")),
    png_of([png_header(), pixels(), end()]),
    png_of([png_header(color: 0), end()]),
    png_of([png_header(color: 0), chunk("IDAT", ""), end()]),
    png_of([png_header(color: 0), pixels(), chunk("IEND", "2027")]),
    png_of([png_header(color: 2, depth: 4), pixels(), end()]),
    png_of([chunk("IHDR", [0, 0, 0, 0, 0, 0, 0, 2, 8, 0, 0, 0, 0]), pixels(), end()]),
  )
  expect strip(file) fails Unstrippable {}
}
