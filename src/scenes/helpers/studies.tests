// Labeled trees for the scenes to deal.
import cursor { ByteOrder }
import server/scenarios { write_file }
import ../../pictures/examples { gray_tags_with, longs, shorts, tagged }

pub fn write_tablets(extension: Str) {
  write_file("tablets/active/1{extension}", "one")
  write_file("tablets/placebo/1{extension}", "second")
}

pub fn write_week_one() {
  write_file("study/week1/F1/1.jpg", "one")
  write_file("study/week1/F2/1.jpg", "two")
}

// A TIFF from a microscope, which has the header, the pixels, the notes, one value for both
// resolutions, and then the directory.
pub fn scope_tiff(
  pixels: Str,
  orientation: Int? = none,
  order: ByteOrder = :little,
  description: Str = "Scope 2",
  next: Int = 0,
) -> List<u8> {
  notes = "2027:01:04 10:00:00\0{description}\0"
  resolution = [72, 1].flat_map(number => examples.in_order(number, 4, order))
  body = concat([pixels, notes, List.filled(notes.size % 2, u8(0)), resolution])
  turn = shorts(274, if orientation is some(number) { [number] } else { [] })

  // Each of these is a tag, its type, its count and its offset.
  pointers = [
    (270, 2, description.size + 1, 32),
    (282, 5, 1, body.size),
    (283, 5, 1, body.size),
  ][..] + [(306, 2, 20, 12)]
  entries = gray_tags_with(pointers.map(pointer => longs(pointer.0, [0])) + [turn])
  var file = tagged(body, entries, order, next)
  for (id, type_code, count, offset) in pointers {
    at = 12
      + body.size
      + 12 * (entries.find_where(entry => entry.id == id) else panic("it's there"))
    fields = [(type_code, 2), (count, 4), (offset, 4)]
    file[at..at + 10].copy_from(fields.flat_map(((n, size)) => examples.in_order(n, size, order)))
  }

  file
}

pub fn write_scope_tablets() {
  write_file("tablets/active/1.tif", scope_tiff("abcd"))
  write_file("tablets/placebo/1.tif", scope_tiff("efgh", orientation: 6))
}
