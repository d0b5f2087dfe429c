// Filler that goes after a picture, so that a repeat can't be found by its size, its zipped size or
// its checksum.
import ./labels { Labels }
import ./pictures/jpeg
import ./pictures/picture { kind_of }
import ./samples { Sample }

const min_random = 16     // This many bytes keep even the largest sample's copies different.
const max_draw = 1 << 20  // the most that Random.bytes gives at once

// If even one byte in 256 would do, this many tries all miss it less than once in 10^16 times.
const max_tries = 10_000

// A decoder that runs off the end of a JPEG is given end markers, so filler that starts with them
// changes nothing that it shows. A file that's cut in a table between two scans still opens, and
// takes up to 256 of these bytes for the rest of the table.
const end_markers: List<u8> = [u8(0xff), 0xd9].repeat(129)

// Whether programs that read this kind of file ignore what comes after its end. They do for each
// kind of picture.
pub fn suits(extension: Str) -> Bool { kind_of(extension) is not none }

// Every copy has `size` bytes: its picture, then random bytes, and then up to `max_zeros` zeros.
//
// Random bytes stand in for more picture, since neither compresses much. So it's the zeros that
// decide how far a copy compresses, and their number is drawn without any sight of the picture.
// That also blurs what little the picture itself compresses.
//
// A JPEG that lacks its end has end markers before the random bytes. They compress as zeros do, so
// they take the place of as many of those.
pub data Padding { size: Int, max_zeros: Int }

fn Padding.has_room_for(self, picture_size: Int) -> Bool {
  end_markers.size <= @max_zeros and picture_size + min_random + @max_zeros <= @size
}

// Returns the padding that suits all of the samples, or none if there are no samples.
pub fn for_samples(samples: [Sample]) -> Padding? {
  claim (result is none) == samples.is_empty()
  claim if result is some(padding) {
    samples.all(sample => padding.has_room_for(sample.size))
      and samples.any(sample => 4 * (padding.size - sample.size - 4096) <= sample.size)
  }

  largest = (try samples.max_by(sample => sample.size)).size
  extra = largest / 4 + 4096
  Padding { size: largest + extra, max_zeros: extra - min_random }
}

// Returns the picture with filler after it, or none if no filler was found that makes no label.
// The zeros are really written, since a hole would show in the number of blocks that a file takes.
pub fn Padding.pad(self, picture: [u8], labels: Labels) -> List<u8>? {
  require @has_room_for(picture.size)
  claim if result is some(bytes) { bytes.size == @size and bytes.starts_with(picture) }
  claim if result is some(bytes) and jpeg.lacks_end(picture) {
    bytes[picture.size..].starts_with(end_markers) and bytes.be16(picture.size) == 0xffd9
  }

  ending: [u8] = if jpeg.lacks_end(picture) { end_markers } else { [] }
  zeros_start = @size - Random.below(@max_zeros - ending.size + 1)
  var bytes = List<u8>()
  bytes.reserve(@size)
  bytes.extend(picture)
  bytes.extend(ending)
  if labels.find_after(bytes, picture.size) is not none { return none }  // It can't be drawn again.
  while bytes.size < zeros_start {
    bytes.extend(Random.bytes(min(zeros_start - bytes.size, max_draw)))
  }

  bytes.grow_to(@size, 0)
  if redraw_labels(edit bytes, picture.size + ending.size, labels) { bytes } else { none }
}

// Replaces any filler that spells a label or finishes one, and returns false if it gets stuck. A
// short label is in nearly every long run of random bytes, so drawing it all again wouldn't do.
fn redraw_labels(edit bytes: List<u8>, filler_start: Size, labels: Labels) -> Bool {
  require filler_start <= bytes.size
  claim bytes.size == (old bytes).size and bytes[..filler_start] == (old bytes)[..filler_start]

  var checked: Int = filler_start, furthest = 0, tries = 0
  while labels.find_after(bytes, checked) is some(found) {
    tries = if found.end > furthest { 0 } else { tries + 1 }
    if tries == max_tries { return false }
    (checked, furthest) = (max(found.start, filler_start), max(found.end, furthest))
    for at in checked..found.end { bytes[at] = u8(Random.below(256)) }
  }

  true
}
