// Filler that goes after a picture, so that a repeat can't be found by its size or its checksum.
import ./labels { Labels }
import ./samples { Sample }

const random_size = 16

// If even one byte in 256 would do, this many tries all miss it less than once in 10^16 times.
const max_tries = 10_000

// Whether programs that read this kind of file ignore what comes after its end.
pub fn suits(extension: Str) -> Bool { extension is ".jpg" | ".png" | ".tif" }

// Returns the size at which every sample has room for its filler, or none if there are no samples.
pub fn common_size(samples: [Sample]) -> Int? {
  largest = try samples.max_by(sample => sample.size)
  largest.size + random_size
}

// Returns the picture with filler after it, or none if no filler was found that makes no label.
// The zeros are really written, since a hole would show in the number of blocks that a file takes.
pub fn pad(picture: [u8], size: Int, labels: Labels) -> List<u8>? {
  require picture.size + random_size <= size
  claim if result is some(bytes) { bytes.size == size and bytes.starts_with(picture) }

  var bytes = copy picture
  bytes.grow_to(size - random_size, 0)
  bytes.extend(Random.bytes(random_size))
  if redraw_labels(edit bytes, picture.size, labels) { bytes } else { none }
}

// Replaces any filler that spells a label or finishes one, and returns false if it gets stuck. A
// short label is in nearly every long run of random bytes, so drawing it all again wouldn't do.
fn redraw_labels(edit bytes: List<u8>, filler_start: Size, labels: Labels) -> Bool {
  require filler_start <= bytes.size
  claim bytes.size == (old bytes).size and bytes[..filler_start] == (old bytes)[..filler_start]

  var checked: Int = filler_start, furthest = 0, tries = 0
  while labels.find_after(bytes, checked) is some((start, end)) {
    tries = if end > furthest { 0 } else { tries + 1 }
    if tries == max_tries { return false }
    (checked, furthest) = (max(start, filler_start), max(end, furthest))
    for at in checked..end { bytes[at] = u8(Random.below(256)) }
  }

  true
}
