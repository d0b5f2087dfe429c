import ./examples { ascii, bare_exif, camera_exif, longs, tagged }

test "an orientation is found in either byte order, if it's from 1 to 8" {
  (order, number) = (each(ByteOrder.all), each(0..=9))
  expected = if 1 <= number <= 8 { Orientation.of(number) } else { none }
  expect orientation_in(camera_exif(number, order)) == expected
  expect orientation_in(tagged("unused", [longs(274, [number])], order)) == expected
  expect orientation_in(tagged("", [ascii(271, "Scope 2")], order)) is none
}

test "damage after the orientation doesn't lose it" {
  block = camera_exif(6)
  for size in 0..block.size { expect (orientation_in(block[..size]) == 6) == (size >= 34) }
}

test "the block that's written has one entry" {
  expect block_for(6)
    == concat(["MM\0*", [0, 0, 0, 8, 0, 1, 1, 18, 0, 3, 0, 0, 0, 1, 0, 6, 0, 0, 0, 0, 0, 0]])
}

test "anything but an orientation is a note" {
  order = each(ByteOrder.all)
  expect not has_notes(bare_exif(each(1..=8), order))
  expect has_notes(camera_exif(6, order)) and has_notes(bare_exif(9, order))
  expect has_notes(concat([bare_exif(6, order), "2027"]))
}
