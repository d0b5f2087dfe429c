// Goes through all of a TIFF's directories, to tell its page from its thumbnails.
import ./picture { Unstrippable }
import ./tags { Directory, Entry, File, Span }
import ./tiff_page { Setting }

const subfile_flags_tag: u16 = 254  // Its lowest bit marks a reduced picture.
const old_subfile_tag: u16 = 255    // So does the value 2.
const subdirectories_tag: u16 = 330
const exif_thumbnail_tag: u16 = 513
const exif_thumbnail_size_tag: u16 = 514

// The pairs of tags that give the offsets and the sizes of a thumbnail's pixel data.
const pixel_tags = [
  (Setting.strip_offsets.tag, Setting.strip_sizes.tag),
  (Setting.tile_offsets.tag, Setting.tile_sizes.tag),
  (exif_thumbnail_tag, exif_thumbnail_size_tag),
]

// Returns the one directory that isn't a thumbnail's, and whether there are any others.
pub fn only_page(file: File) -> (Directory, Bool) {
  first = file.directory(file.first_directory())
  if first.next == 0 and first.find(subdirectories_tag) is none { return (first, false) }

  // Directories that loop or overlap would be read without end. No sound file has more of them, or
  // of their lists, than it has bytes for.
  var room: Int = file.bytes.size, waiting: List<u32> = [first.span.start], page: Directory? = none
  while waiting.pop() is some(start) {
    directory = file.directory(start)
    room -= directory.span.size
    if directory.next != 0 { waiting.push(directory.next) }
    if directory.find(subdirectories_tag) is some(list) {
      room -= list.value.size
      for index in 0..list.count { waiting.push(file.number(list, u32(index))) }
    }

    if is_thumbnail(file, directory) {
      room -= check_pixels(file, directory)
    } else {
      if page is not none { fail Unstrippable {} }
      page = directory
    }

    if room < 0 { fail Unstrippable {} }
  }

  (page else fail Unstrippable {}, true)
}

fn is_thumbnail(file: File, directory: Directory) -> Bool {
  if directory.find(subfile_flags_tag) is some(flags) { return file.number(flags) % 2 == 1 }
  if directory.find(old_subfile_tag) is some(kind) { return file.number(kind) == 2 }
  directory.find(exif_thumbnail_tag) is not none and directory.find(Setting.width.tag) is none
}

// Fails if the file ends before a thumbnail's pixels do. Returns how many blocks it looked at.
fn check_pixels(file: File, directory: Directory) -> Size {
  var blocks: Size = 0
  for (offsets_tag, sizes_tag) in pixel_tags {
    offsets = directory.find(offsets_tag) else continue
    sizes = directory.find(sizes_tag) else continue
    for index in 0..offsets.count { _ = file.bytes_in(file.span(offsets, sizes, u32(index))) }
    blocks += offsets.count
  }

  blocks
}
