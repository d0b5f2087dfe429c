import ./examples {
  Tag, ascii, blob, fractions, gray_tags, gray_tags_with, longs, shorts, tagged, two_tiles,
}

// Returns the tags that are notes, and the blocks' offsets and sizes.
fn read_with(entries: [Tag]) -> (List<u16>, List<(u32, u32)>) {
  bytes = tagged("abcdefghijklmnop", entries, each(:big, :little))
  file = tags.open(bytes)
  page = read(file, file.directory(file.first_directory()).entries)
  (page.notes.map(entry => entry.tag), page.blocks().map(block => (block.start, block.size)))
}

test "the settings are in the order of their tags" {
  expect Setting.all.map(setting => setting.tag).is_sorted()
}

test "a tag is a note unless it's known to be needed" {
  notes = [ascii(270, "Scope 2"), shorts(281, [255]), ascii(306, "2027"), blob(65000, "private")]
  expect read_with(gray_tags_with(notes)) == ([270, 281, 306, 65000], [(8, 4)])
}

test "strips, planes and tiles are found" {
  two = [shorts(273, [12, 8]), shorts(279, [4, 4])]
  strips = [shorts(257, [4]), shorts(278, [2])]
  planes = [shorts(277, [2]), shorts(284, [2])]
  expect read_with(gray_tags_with(each(strips, planes)[..] + two)).1 == [(12, 4), (8, 4)]
  expect read_with(gray_tags_with(two_tiles())).1 == [(8, 6), (14, 6)]
  expect read_with(gray_tags_with([longs(278, each([], [0xffff_ffff]))])).1 == [(8, 4)]
}

test "a page is refused if a setting is missing, impossible or has room for a note" {
  change = each(
    shorts(256, []),
    shorts(257, [0]),
    shorts(257, [3]),
    shorts(258, [8, 2027]),
    shorts(259, [6]),
    shorts(262, [3]),
    shorts(262, [32803]),
    longs(273, []),
    longs(273, [4096]),
    longs(273, [8, 12]),
    shorts(278, [0]),
    longs(279, [0]),
    longs(279, [0xffff_ffff]),
    fractions(282, [72, 1, 2027, 1]),
    ascii(283, ""),
    shorts(320, [0; 769]),
    shorts(322, [2]),
    longs(324, [8]),
  )
  expect read_with(gray_tags_with([change])) fails Unstrippable {}
}

test "a setting can't be repeated, but a note can" {
  expect read_with(gray_tags() + [shorts(296, [3])]) fails Unstrippable {}
  expect read_with(gray_tags() + [ascii(306, "a"), ascii(306, "b")]).0 == [306, 306]
}

test "a page with more tiles than a number can hold is refused" {
  most = [longs(256, [0xffff_ffff]), longs(257, [0xffff_ffff]), shorts(322, [1]), shorts(323, [1])]
  changes = most[..] + two_tiles().filter(tag => most.all(other => other.id != tag.id))
  expect read_with(gray_tags_with(changes)) fails Unstrippable {}
}

test "an uncompressed block ends with its last row, and has to reach it" {
  (changes, sizes) = each(
    ([shorts(256, [9]), shorts(258, [1])][..], [4][..]),
    ([shorts(256, [9]), shorts(258, [])][..], [4][..]),
    ([shorts(257, [3])][..], [4, 2][..]),
    ([shorts(258, [5, 6, 5]), shorts(277, [3])][..], [8][..]),
    ([shorts(258, [16, 4]), shorts(277, [2]), shorts(284, [2])][..], [8, 2][..]),
    ([shorts(262, [6]), shorts(277, [3]), shorts(530, [1, 1])][..], [12][..]),
  )
  spare = each(-1, 0, 3)
  offsets = longs(273, sizes.map(_ => 8))
  entries = gray_tags_with(changes + [offsets, longs(279, sizes.map(size => size + spare))])
  if spare < 0 {
    expect read_with(entries) fails Unstrippable {}
  } else {
    expect read_with(entries).1.map(block => Int(block.1)) == sizes
  }
}

test "a compressed or subsampled block keeps its stated size" {
  changes = each(
    [shorts(259, [each(5, 8, 32773, 50000)])][..],
    [shorts(262, [6]), shorts(277, [3]), shorts(530, each([], [2, 1]))][..],
  )
  size = each(1, 16)
  expect read_with(gray_tags_with(changes + [longs(279, [size])])).1 == [(8, u32(size))]
}
