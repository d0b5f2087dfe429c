import ./pictures/examples {
  ascii, baseline, camera_exif, chunk, gray_tags_with, png_header, png_of, segment, shorts, tagged,
}

const extensions = [".jpg", ".png", ".tif"]

// Returns a sideways picture with a date in its notes.
fn example(extension: Str) -> List<u8> {
  match extension {
    ".jpg" => baseline(segment(0xe1, concat(["Exif\0\0", camera_exif(6)])))
    ".png" => {
      notes = chunk("eXIf", camera_exif(6))
      png_of([png_header(color: 0), notes, chunk("IDAT", "pixels"), chunk("IEND", "")])
    }
    else => tagged("abcd", gray_tags_with([shorts(274, [6]), ascii(306, "2027:01:04 10:00:00")]))
  }
}

test "a picture is stripped only as the kind that its extension names" {
  (kind, named) = (each(extensions), each(".jpg", ".png", ".tif", ".nef", ""))
  expect (strip(example(kind), named) is not none) == (kind == named)
}

test "a damaged picture is refused, or else has no date and nothing more to strip" {
  (extension, flipped) = (each(extensions), each(0x01, 0x02, 0x08, 0x10, 0x80, 0xff))
  whole = example(extension)
  for at in 0..whole.size {
    var damaged = copy whole
    damaged[at] ^= u8(flipped)
    picture = strip(damaged, extension) else continue
    expect not picture.bytes.contains("2027")
    expect strip(picture.bytes, extension) == Stripped { ..picture, had_notes: false }
  }
}
