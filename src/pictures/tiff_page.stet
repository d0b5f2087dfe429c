// Sorts a TIFF page's tags into settings and notes, and finds its strips or tiles.
import ./picture { Unstrippable }
import ./tags { Entry, File, Span }

type Values = integers | numbers | bytes

// How many values a setting may have. Any more would be room for a note.
type Length = up_to(u8) | per_sample(u8) | per_level | per_block | unlimited

// The tags that stay, in the order that they're written.
pub table Setting       | tag: u16 | values: Values | length: Length {
  width                 | 256      | :integers      | :up_to(1)
  height                | 257      | :integers      | :up_to(1)
  bits_per_sample       | 258      | :integers      | :per_sample(1)
  compression           | 259      | :integers      | :up_to(1)
  photometric           | 262      | :integers      | :up_to(1)
  fill_order            | 266      | :integers      | :up_to(1)
  strip_offsets         | 273      | :integers      | :per_block
  orientation           | 274      | :integers      | :up_to(1)
  samples_per_pixel     | 277      | :integers      | :up_to(1)
  rows_per_strip        | 278      | :integers      | :up_to(1)
  strip_sizes           | 279      | :integers      | :per_block
  x_resolution          | 282      | :numbers       | :up_to(1)
  y_resolution          | 283      | :numbers       | :up_to(1)
  planar_configuration  | 284      | :integers      | :up_to(1)
  gray_response_unit    | 290      | :integers      | :up_to(1)
  gray_response_curve   | 291      | :integers      | :per_level
  t4_options            | 292      | :integers      | :up_to(1)
  t6_options            | 293      | :integers      | :up_to(1)
  resolution_unit       | 296      | :integers      | :up_to(1)
  transfer_function     | 301      | :integers      | :per_level
  predictor             | 317      | :integers      | :up_to(1)
  white_point           | 318      | :numbers       | :up_to(2)
  primaries             | 319      | :numbers       | :up_to(6)
  color_map             | 320      | :integers      | :per_level
  tile_width            | 322      | :integers      | :up_to(1)
  tile_height           | 323      | :integers      | :up_to(1)
  tile_offsets          | 324      | :integers      | :per_block
  tile_sizes            | 325      | :integers      | :per_block
  ink_set               | 332      | :integers      | :up_to(1)
  number_of_inks        | 334      | :integers      | :up_to(1)
  dot_range             | 336      | :integers      | :per_sample(2)
  extra_samples         | 338      | :integers      | :per_sample(1)
  sample_format         | 339      | :integers      | :per_sample(1)
  lowest_sample         | 340      | :numbers       | :per_sample(1)
  highest_sample        | 341      | :numbers       | :per_sample(1)
  transfer_range        | 342      | :integers      | :up_to(6)
  jpeg_tables           | 347      | :bytes         | :unlimited
  ycbcr_coefficients    | 529      | :numbers       | :up_to(3)
  ycbcr_subsampling     | 530      | :integers      | :up_to(2)
  ycbcr_positioning     | 531      | :integers      | :up_to(1)
  reference_black_white | 532      | :numbers       | :per_sample(2)
  old_extra_samples     | 32995    | :integers      | :up_to(1)
  old_sample_format     | 32996    | :integers      | :per_sample(1)
  profile               | 34675    | :bytes         | :unlimited
  lerc_parameters       | 50674    | :integers      | :up_to(2)
}

table allows(values: Values, type_code: u16) -> Bool {
  :integers or :numbers | 1 or 3 or 4 => true
  :numbers              | 5 or 6      => true
  :numbers              | 8..=12      => true
  :bytes                | 1 or 7      => true
  _                     | _           => false
}

// Kinds of compression.
const uncompressed: u32 = 1
const old_jpeg: u32 = 6
const jpeg: u32 = 7

// Photometric interpretations.
const palette: u32 = 3
const ycbcr: u32 = 6

// The pixels are stored in blocks, which are strips or tiles.
data Grid { block_width: u32, block_height: u32, blocks_per_plane: u32, planes: u32 }

pub data Page { file: File, settings: Map<Setting, Entry>, notes: List<Entry> }

pub fn read(file: File, entries: [Entry]) -> Page {
  var page = Page { file, settings: Map(), notes: [] }
  for entry in entries {
    if Setting.all.first_where(setting => setting.tag == entry.tag) is some(setting) {
      if page.settings.has(setting) { fail Unstrippable {} }
      page.settings[setting] = entry
    } else {
      page.notes.push(entry)
    }
  }

  for setting, entry in page.settings {
    is_sound = allows(setting.values, entry.type_code) and page.has_room(setting, entry.count)
    if not is_sound { fail Unstrippable {} }
  }

  // The other kinds are a camera's raw data, which can't be shown without many more tags.
  photometric = page.number(:photometric) else 0
  if photometric is not (0..=10 | 32844 | 32845) { fail Unstrippable {} }
  if photometric == palette and not page.settings.has(:color_map) { fail Unstrippable {} }
  if page.compression() == old_jpeg { fail Unstrippable {} }
  if not page.is_jpeg() and page.settings.swap_remove(:jpeg_tables) is some(unused) {
    page.notes.push(unused)
  }

  page
}

pub fn Page.number(self, setting: Setting) -> u32? { @file.number(try @settings.get(setting)) }

fn Page.positive(self, setting: Setting, if_absent: u32 = 0) -> u32 {
  claim if succeeds { result > 0 }

  number = @number(setting) else if_absent
  if number == 0 { fail Unstrippable {} }
  number
}

fn Page.samples(self) -> u16 {
  u16.of(@positive(:samples_per_pixel, 1)) else fail Unstrippable {}
}

fn Page.compression(self) -> u32 { @number(:compression) else uncompressed }

pub fn Page.is_jpeg(self) -> Bool { @compression() == jpeg }

fn Page.is_planar(self) -> Bool { @number(:planar_configuration) == 2 }

fn Page.is_tiled(self) -> Bool { @settings.has(:tile_width) }

fn Page.has_room(self, setting: Setting, count: u32) -> Bool {
  match setting.length {
    :up_to(most) => count <= most
    :per_sample(most) => count <= Int(most) * @samples()
    // That's three colors for each level. Programs write at least 256 levels, and at most 65,536.
    :per_level => count <= 3 << Int(@positive(:bits_per_sample, 1)).clamp(8, 16)
    :per_block => (setting is :tile_offsets | :tile_sizes) == @is_tiled()
    :unlimited => true
  }
}

fn Page.grid(self) -> Grid {
  (width, height) = (@positive(:width), @positive(:height))
  (block_width, block_height) = if @is_tiled() {
    (@positive(:tile_width), @positive(:tile_height))
  } else {
    (width, @positive(:rows_per_strip, height))
  }

  Grid {
    block_width,
    block_height,
    blocks_per_plane: product(Int(width).ceil_div(block_width), Int(height).ceil_div(block_height)),
    planes: if @is_planar() { @samples() } else { 1 },
  }
}

fn product(one: Int, other: Int) -> u32 {
  tags.to_u32(one.checked_mul(other) else fail Unstrippable {})
}

// Returns where the strips or tiles are, and fails unless there are just enough for the picture.
pub fn Page.blocks(self) -> List<Span> {
  offsets = @settings.get(if @is_tiled() { :tile_offsets } else { :strip_offsets })
    else fail Unstrippable {}
  sizes = @settings.get(if @is_tiled() { :tile_sizes } else { :strip_sizes })
    else fail Unstrippable {}
  grid = @grid()
  count = product(grid.blocks_per_plane, grid.planes)
  if offsets.count != count or sizes.count != count { fail Unstrippable {} }

  // A block takes at least two bytes in each list. More blocks than that could fill the memory.
  if count > @file.bytes.size / 4 { fail Unstrippable {} }

  var blocks = List<Span>()
  for plane in 0..grid.planes {
    row_size = @row_size(grid, u32(plane))
    for index in 0..grid.blocks_per_plane {
      block = @file.span(offsets, sizes, tags.to_u32(blocks.size))
      if @file.bytes_in(block).is_empty() { fail Unstrippable {} }

      // Whatever follows the last row is unused, and may be left over from anything.
      size = if row_size is some(bytes) {
        product(bytes, @rows(grid, u32(index)))
      } else {
        block.size
      }

      if size > block.size { fail Unstrippable {} }
      blocks.push(Span { ..block, size })
    }
  }

  blocks
}

// A tile is whole even at the picture's edge, but the last strip may be short.
fn Page.rows(self, grid: Grid, block: u32) -> Int {
  if @is_tiled() { return grid.block_height }
  min(grid.block_height, Int(@positive(:height)) - product(block, grid.block_height))
}

// Returns the bytes in each row of a plane's blocks, or none if they're compressed or subsampled.
fn Page.row_size(self, grid: Grid, plane: u32) -> u32? {
  if @compression() != uncompressed or @is_subsampled() { return none }
  var bits = 0
  if @is_planar() {
    bits = @bits_in(plane)
  } else {
    for sample in 0..@samples() { bits += @bits_in(u32(sample)) }
  }

  tags.to_u32((Int(grid.block_width).checked_mul(bits) else fail Unstrippable {}).ceil_div(8))
}

// One value may stand for all of a pixel's samples.
fn Page.bits_in(self, sample: u32) -> u32 {
  entry = @settings.get(:bits_per_sample) else return 1
  bits = @file.number(entry, if entry.count == 1 { 0 } else { sample })
  if bits == 0 { fail Unstrippable {} }
  bits
}

// YCbCr is subsampled unless it says otherwise.
fn Page.is_subsampled(self) -> Bool {
  if @number(:photometric) != ycbcr { return false }
  entry = @settings.get(:ycbcr_subsampling) else return true
  @file.number(entry, 0) != 1 or @file.number(entry, 1) != 1
}
