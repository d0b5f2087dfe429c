import ./pictures/examples { baseline, gray_frame, huffman, quantization, scan, segment }

// Pads the picture as the largest sample of its deal, which has the least room.
fn padded(picture: [u8], list: Str = "placebo") -> List<u8>? {
  padding = for_samples([Sample { path: "1.jpg", size: picture.size, digest: [0; 32] }])
    else panic("there's a sample")
  padding.pad(picture, Labels.parse(list))
}

// Returns all that a decoder reads of a JPEG. Past the end of a file, it's given end markers, as
// libjpeg is.
fn as_decoded(file: [u8]) -> List<u8> {
  stream = concat([file, [u8(0xff), 0xd9].repeat(200)])
  var at = 2
  while stream.slice(at, at + 2) is some([first, second]) {
    if first != 0xff or second is 0 | 0xd0..=0xd7 | 0xff {
      at += 1
    } else if second == 0xd9 {
      return stream[..at + 2]
    } else {
      at += 2 + Int(stream.be16(at + 2) else break)
    }
  }

  stream
}

type Pixel = u8 where it < 4
type Pixels = List<Pixel> where 1 <= it.size <= 20

// Pixel data may have a byte that looks like a marker's, a stuffed 0xff or a restart.
fn coded(pixels: Pixels) -> List<u8> {
  pieces: List<List<u8>> = [[1], [0xd9], [0xff, 0], [0xff, 0xd0]]
  pixels.flat_map(pixel => pieces[pixel])
}

test "a decoder reads the same from a cut JPEG's copy as from the JPEG" (pixels: Pixels) {
  thumbnail = segment(0xe1, concat(["Exif\0\0", baseline("")]))
  largest_table = segment(0xc4, concat([[0x10], [u8(16); 16], [u8(1); 256]]))

  // Each part comes with the size of its header. A file that's cut in one doesn't open.
  parts: List<(List<u8>, Int)> = [
    (scan(coded(pixels), last: 0), 10),
    (largest_table, 21),
    (scan(coded(pixels), first: 1), 10),
    (segment(0xfe, [0xff, 0xd9]), 4),
    ([0xff, 0xd9], 0),
  ]
  tables = concat([quantization(), gray_frame(0xc2), huffman(0)])
  var before = concat([[0xff, 0xd8], each(List<u8>(), thumbnail), tables])
  for (part, header_size) in parts {
    for size in header_size..=part.size {
      cut = concat([before, part[..size]])
      expect as_decoded(padded(cut) else panic("there's filler that will do")) == as_decoded(cut)
    }

    before += part
  }
}

test "a whole JPEG's filler is random from its first byte" (tail: List<u8>) {
  whole = baseline("") + tail
  if Labels.parse("placebo").find(whole) is not none { return }
  expect Set.of(List.filled_by(8, _ => padded(whole)?.get(whole.size))).size > 1
}

// In UTF-8, half of the Arabic letters begin with an end marker's second byte.
test "a label that starts in the end markers is drawn again without spoiling them" {
  whole = baseline("")
  list = List.filled_by(64, at => "{Char.of(u32(0x640 + at)) else panic("it's Arabic")}").join("\n")
  for _ in 0..40 {
    bytes = padded(whole[..whole.size - 2], list) else panic("there's filler that will do")
    expect bytes[whole.size - 2..].starts_with(end_markers)
    expect Labels.parse(list).find(bytes) is none
  }
}

test "a cut JPEG isn't padded if its end marker would finish a label" {
  whole = baseline("")
  expect padded(concat([whole[..whole.size - 2], "l'Ha"]), "l'Haÿ") is none
}

test "filler doesn't finish an escaped label that a picture ends with the start of" {
  zeros = "0".repeat(500)
  label = each("plac&#233;bo", "&#x{zeros}70;lacébo", "placéb&#{zeros}111;")
  var bytes = concat([label, "filler"])
  expect redraw_labels(edit bytes, label.size - 1, Labels.parse("placébo"))
  expect not bytes.lower_ascii().starts_with(label)
}
