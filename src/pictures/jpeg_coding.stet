// Follows a JPEG's frame, tables and scans, to see that they make one whole picture and that none
// of them has bytes to spare. It doesn't decode the pixels.
import ./picture { Unstrippable }

data Component { id: u8, quantization: u8, is_scanned: Bool = false }

// What the segments so far have defined.
pub type Coding {
  components: List<Component> = [],  // empty until the frame
  is_progressive: Bool = false,
  has_height: Bool = false,
  quantization: List<u8> = [],  // the tables' numbers
  huffman: List<u8> = [],       // the same, plus 0x10 for an AC table
}

pub fn Coding.new() -> Coding { Coding {} }

pub fn Coding.is_whole(self) -> Bool {
  @has_height and @components.all(component => component.is_scanned)
}

// Takes the next segment that isn't a comment or an application's.
pub fn Coding.add(edit self, marker: u8, body: [u8]) {
  match marker {
    0xc0 | 0xc1 => @add_frame(body, is_progressive: false)
    0xc2 => @add_frame(body, is_progressive: true)
    0xc4 => @add_huffman(body)
    0xda => @add_scan(body)
    0xdb => @add_quantization(body)
    0xdc => @add_height(body)
    0xdd if body.size == 2 => {}  // the restart interval
    else => fail Unstrippable {}
  }
}

fn Coding.add_frame(edit self, body: [u8], is_progressive: Bool) {
  [8 | 12, _, _, _, _, count, ..] = body else fail Unstrippable {}
  is_sound = count > 0 and body.size == 6 + 3 * Int(count) and body.load_be16(3) > 0
  if not is_sound or not @components.is_empty() { fail Unstrippable {} }

  @is_progressive = is_progressive
  @has_height = body.load_be16(1) > 0
  for part in body[6..].chunks(3) {
    [id, sampling, quantization] = part else fail Unstrippable {}
    if not (1 <= sampling / 16 <= 4 and 1 <= sampling % 16 <= 4) { fail Unstrippable {} }
    @components.push(Component { id, quantization })
  }
}

// A frame may leave its height to be given after the first scan.
fn Coding.add_height(edit self, body: [u8]) {
  is_due = not @has_height and @components.any(component => component.is_scanned)
  if not is_due or body.size != 2 or body.be16(0) == 0 { fail Unstrippable {} }
  @has_height = true
}

// Each table has its precision and number, and then 64 values of one byte or two.
fn Coding.add_quantization(edit self, body: [u8]) {
  var at: Size = 0
  while at < body.size {
    id = body[at]
    if id is not (0..=3 | 0x10..=0x13) { fail Unstrippable {} }
    @quantization.push_unique(id % 16)
    at += if id < 0x10 { 65 } else { 129 }
  }

  if at > body.size { fail Unstrippable {} }
}

// Each table has its class and number, how many codes it has of each length, and a byte for each.
fn Coding.add_huffman(edit self, body: [u8]) {
  var at: Size = 0
  while at < body.size {
    id = body[at]
    codes = (body.slice(at + 1, at + 17) else fail Unstrippable {}).sum(count => Int(count))
    if id is not (0..=3 | 0x10..=0x13) or codes > 256 { fail Unstrippable {} }
    @huffman.push_unique(id)
    at += 17 + codes
  }

  if at > body.size { fail Unstrippable {} }
}

// A scan names its components and their tables, and then which coefficients and bits it has.
fn Coding.add_scan(edit self, body: [u8]) {
  count = Int(body.first() else fail Unstrippable {})
  if not (1 <= count <= 4) or body.size != 4 + 2 * count { fail Unstrippable {} }
  (first, last, bits) = (body[body.size - 3], body[body.size - 2], body[body.size - 1])
  uses_dc = not @is_progressive or (first == 0 and bits < 0x10)
  uses_ac = not @is_progressive or last > 0

  for part in body[1..body.size - 3].chunks(2) {
    [id, tables] = part else fail Unstrippable {}

    // Some cameras give two components the same id, and decoders then take them in turn.
    at = @components.find_where(component => component.id == id and not component.is_scanned)
      else @components.find_where(component => component.id == id)
      else fail Unstrippable {}
    has_tables = @quantization.has(@components[at].quantization)
      and (not uses_dc or @huffman.has(tables / 16))
      and (not uses_ac or @huffman.has(0x10 + tables % 16))
    if not has_tables { fail Unstrippable {} }
    @components[at].is_scanned = true
  }
}
