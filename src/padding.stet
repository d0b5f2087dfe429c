// Filler that goes after a picture, so that a repeat can't be found by its size or its checksum.
import ./samples { Sample }

const random_size = 16

// Whether programs that read this kind of file ignore what comes after its end.
pub fn suits(extension: Str) -> Bool { extension is ".jpg" | ".png" | ".tif" }

// Returns the size at which every sample has room for its filler, or none if there are no samples.
pub fn common_size(samples: [Sample]) -> Int? {
  largest = try samples.max_by(sample => sample.size)
  largest.size + random_size
}

// The zeros are really written, since a hole would show in the number of blocks that a file takes.
pub fn filler(size: Int) -> List<u8> {
  require size >= random_size

  List.filled(size - random_size, u8(0)) + Random.bytes(random_size)
}
