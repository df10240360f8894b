// The protocol's bitmap formats, and how a picture is laid out in each.
import cursor { ByteOrder }
import ./picture { Picture, Rect, is_set }

// A size for a scanline's padding or unit. The order is that of the protocol's codes.
pub table Quantum | bytes: Int {
  bits8           | 1
  bits16          | 2
  bits32          | 4
  bits64          | 8
}

// What a bitmap covers: the glyph's own ink, its rows at the font's full width, or the font's cell.
pub type Framing = min | max_width | max

pub type BitOrder = highest_first | lowest_first

// A scanline is filled out to a multiple of `pad` and cut into units. `bit_order` says which end of
// a unit is its leftmost pixel, and `byte_order` how the unit is sent. That's independent of the
// connection's byte order.
pub data Format {
  byte_order: ByteOrder,
  bit_order: BitOrder,
  framing: Framing,
  pad: Quantum,
  unit: Quantum,
} where unit.bytes <= pad.bytes

const byte_order_bit: u32 = 0x0001
const bit_order_bit: u32 = 0x0002
const framing_bits: u32 = 0x000c
const pad_bits: u32 = 0x0300
const unit_bits: u32 = 0x3000
const known_bits: u32 = byte_order_bit | bit_order_bit | framing_bits | pad_bits | unit_bits

// Reads a BITMAPFORMAT, and returns none if the protocol doesn't allow it.
pub fn parse_format(word: u32) -> Format? {
  claim (result is not none) == is_format_word(word)
  claim if result is some(format) { format.is_named_by(word) }

  framing = try Framing.all.get(Int((word & framing_bits) >> 2))
  pad = Quantum.all[(word & pad_bits) >> 8]
  unit = Quantum.all[(word & unit_bits) >> 12]
  if (word & ~known_bits) != 0 or unit.bytes > pad.bytes { return none }

  Format {
    byte_order: if (word & byte_order_bit) != 0 { :big } else { :little },
    bit_order: if (word & bit_order_bit) != 0 { :highest_first } else { :lowest_first },
    framing,
    pad,
    unit,
  }
}

// The protocol's table of a BITMAPFORMAT's bits, written apart from the masks above.
pub spec fn is_format_word(word: Int) -> Bool {
  0 <= word < 0x4000
    and word / 4 % 4 != 3
    and word / 0x10 % 16 == 0
    and word / 0x400 % 4 == 0
    and word / 0x1000 <= word / 0x100 % 4
}

pub spec fn Format.is_named_by(self, word: Int) -> Bool {
  framing_code = match @framing {
    :min => 0
    :max_width => 1
    :max => 2
  }

  is_format_word(word)
    and (@byte_order is :big) == (word % 2 == 1)
    and (@bit_order is :highest_first) == (word / 2 % 2 == 1)
    and framing_code == word / 4 % 4
    and @pad.bytes == 1 << (word / 0x100 % 4)
    and @unit.bytes == 1 << (word / 0x1000)
}

// Whether the fields of `hint` that `mask` names could all be part of one format.
pub fn is_valid_hint(hint: u32, mask: u32) -> Bool {
  // A field that isn't named becomes the value that suits every other: the widest pad, or else 0.
  var word = hint
  if (mask & 0x04) == 0 { word &= ~framing_bits }
  if (mask & 0x08) == 0 { word |= pad_bits }
  if (mask & 0x10) == 0 { word &= ~unit_bits }
  mask <= 0x1f and parse_format(word) is not none
}

pub fn Format.scanline_size(self, frame: Rect) -> Size {
  // A scanline has all of its pixels, and just enough padding.
  claim result <= 512
  claim result % @pad.bytes == 0 and 0 <= 8 * result - frame.width() < 8 * @pad.bytes

  frame.row_size().round_up(@pad.bytes)
}

pub fn Format.image_size(self, frame: Rect) -> Size { frame.height() * @scanline_size(frame) }

// How a client finds a pixel in a scanline, in the protocol's own terms.
pub spec fn shows_ink(scanline: [u8], format: Format, x: Int) -> Bool {
  unit_size = format.unit.bytes
  place = x % (8 * unit_size)
  bit = if format.bit_order is :highest_first { 8 * unit_size - 1 - place } else { place }
  byte = if format.byte_order is :big { unit_size - 1 - bit / 8 } else { bit / 8 }
  scanline.get(x / (8 * unit_size) * unit_size + byte) is some(found) and is_set(found, bit % 8)
}

// Whether a client that decodes `scanline` sees row `y` of `picture`, from the frame's left edge to
// the end of the padding.
spec fn shows_row(scanline: [u8], format: Format, frame: Rect, picture: Picture, y: Int) -> Bool {
  every x in 0..8 * scanline.size {
    shows_ink(scanline, format, x) == picture.is_inked(frame.left + x, y)
  }
}

// Whether a client that decodes `image` sees just what `picture` has inside `frame`.
pub spec fn decodes_to(image: [u8], format: Format, frame: Rect, picture: Picture) -> Bool {
  size = format.scanline_size(frame)
  image.size == frame.height() * size and every row in 0..frame.height() {
    shows_row(image[row * size..(row + 1) * size], format, frame, picture, frame.top + row)
  }
}

// Returns the part of `picture` that's in `frame`. The padding is blank if the frame has all the
// ink.
pub fn Format.render(self, picture: Picture, frame: Rect) -> List<u8> {
  claim decodes_to(result, self, frame, picture)

  spec size = @scanline_size(frame)
  var image = List<u8>()
  for row in 0..frame.height() {
    invariant image.size == row * size
    invariant every done in 0..row {
      shows_row(image[done * size..(done + 1) * size], self, frame, picture, frame.top + done)
    }

    image.extend(@scanline(picture, frame, frame.top + row))
  }

  image
}

fn Format.scanline(self, picture: Picture, frame: Rect, y: Int) -> List<u8> {
  claim result.size == @scanline_size(frame)
  claim shows_row(result, self, frame, picture, y)

  line = List.filled_by(@scanline_size(frame), at => @pixels_at(picture, frame, y, @mirror(at)))
  prove every x in 0..8 * line.size {
    shows_ink(line, self, x) == picture.is_inked(frame.left + x, y)
  } by {
    pixel_place(self, line, x)
  }

  line
}

// Pixels run in the order of a scanline's bytes, unless a unit starts at one end and is sent from
// the other. Then each unit's bytes are reversed, and this returns the byte that `at` swaps with.
fn Format.mirror(self, at: Size) -> Int {
  is_mirrored = (@bit_order is :highest_first) != (@byte_order is :big)
  if is_mirrored { at + @unit.bytes - 1 - 2 * (at % @unit.bytes) } else { at }
}

// Returns the `index`th eight pixels of a row, in this format's bit order.
fn Format.pixels_at(self, picture: Picture, frame: Rect, y: Int, index: Int) -> u8 {
  require 0 <= index < 512
  claim every i in 0..8 {
    is_set(result, @bit_of(i)) == picture.is_inked(frame.left + 8 * index + i, y)
  }

  @in_bit_order(picture.eight_pixels(frame.left + 8 * index, y))
}

fn Format.in_bit_order(self, pixels: u8) -> u8 {
  claim every i in 0..8 { is_set(result, @bit_of(i)) == is_set(pixels, 7 - i) }

  if @bit_order is :highest_first { pixels } else { pixels.reverse_bits() }
}

spec fn Format.bit_of(self, pixel: Int) -> Int {
  if @bit_order is :highest_first { 7 - pixel } else { pixel }
}

// Where the protocol says that a pixel is, `mirror` and `bit_of` say so too.
proof fn pixel_place(format: Format, line: [u8], x: Int) {
  require line.size <= 512 and line.size % format.pad.bytes == 0 and 0 <= x < 8 * line.size
  claim 0 <= format.mirror(x / 8) < line.size and format.mirror(format.mirror(x / 8)) == x / 8

  claim shows_ink(line, format, x) == is_set(line[format.mirror(x / 8)], format.bit_of(x % 8))
}
