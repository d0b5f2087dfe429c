// The orientation, which is all that's kept of a block of Exif.
import cursor { ByteOrder }
import ./tags { Field }

pub const orientation_tag: u16 = 274

// What a JPEG has before its Exif. Some programs put it in a PNG too.
pub const prefix = "Exif\0\0"

pub type Orientation = u16 where 1 <= it <= 8

// A picture with no orientation is shown like this, so it's never written.
pub const upright: Orientation = 1

// Damage that comes before the orientation can lose it, though a viewer may still find it.
pub fn orientation_in(block: [u8]) -> Orientation? {
  {
    file = tags.open(block)
    directory = file.first_directory()
    for index in 0..file.u16_at(directory) {
      entry = file.entry(directory, u16(index))
      if entry.tag == orientation_tag { return Orientation.of(file.number(entry)) }
    }

    none
  } catch _ {
    none
  }
}

pub fn orientation_field(orientation: Orientation, order: ByteOrder) -> Field {
  bytes = copy tags.short_bytes(orientation, order)[..]
  Field { tag: orientation_tag, type_code: tags.short, count: 1, bytes }
}

// Returns a block that has just the orientation.
pub fn block_for(orientation: Orientation, order: ByteOrder = :big) -> List<u8> {
  claim if succeeds { result.size == 26 }

  tags.write(order, [], [orientation_field(orientation, order)])
}

// Whether the block has anything but an orientation.
pub fn has_notes(block: [u8]) -> Bool {
  orientation = orientation_in(block) else return true
  block != block_for(orientation, :big) and block != block_for(orientation, :little)
}
