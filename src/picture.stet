// A glyph's pixels, placed around its origin. x grows to the right and y downward, so the rows
// above the baseline have a negative y.

// How far a glyph may reach from its origin. This keeps any one bitmap within 2 MiB.
pub const max_reach = 2048

pub type Coordinate = Int where -max_reach <= it <= max_reach
pub type Span = Int where 0 <= it <= 2 * max_reach

// `right` and `bottom` are just outside.
pub data Rect { left: Coordinate, top: Coordinate, right: Coordinate, bottom: Coordinate }
  where left <= right and top <= bottom

pub const nowhere: Rect = Rect { left: 0, top: 0, right: 0, bottom: 0 }

pub fn Rect.width(self) -> Span { @right - @left }

pub fn Rect.height(self) -> Span { @bottom - @top }

pub fn Rect.has(self, x: Int, y: Int) -> Bool { @left <= x < @right and @top <= y < @bottom }

// The number of bytes in each row of a Picture.
pub fn Rect.row_size(self) -> Span { (@width() + 7) / 8 }

// `rows` runs from the top, and a byte's highest bit is its leftmost pixel. The bits that fill out
// a row's last byte mean nothing.
pub data Picture { rect: Rect, rows: List<u8> } where rows.size == rect.height() * rect.row_size()

pub fn Picture.is_inked(self, x: Int, y: Int) -> Bool {
  if not @rect.has(x, y) { return false }
  column = x - @rect.left
  is_set(@rows[(y - @rect.top) * @rect.row_size() + column / 8], 7 - column % 8)
}

pub fn is_set(byte: u8, bit: Int) -> Bool {
  require 0 <= bit < 8

  ((byte >> bit) & 1) == 1
}

// Returns the pixels from `x` rightward, with the first in the highest bit.
pub fn Picture.eight_pixels(self, x: Int, y: Int) -> u8 {
  require -max_reach <= x <= 3 * max_reach
  claim every i in 0..8 { is_set(result, 7 - i) == @is_inked(x + i, y) }

  index = (x - @rect.left).floor_div(8)
  shift = (x - @rect.left).floor_mod(8)
  straddle(@row_byte(index, y), @row_byte(index + 1, y), shift)
}

// Returns the eight bits that start `shift` bits into `first`.
fn straddle(first: u8, second: u8, shift: Int) -> u8 {
  require 0 <= shift < 8

  u8.wrap(((u16(first) << 8) | u16(second)) >> (8 - shift))
}

// Returns a byte of a row, with every pixel that's outside the rectangle blank.
fn Picture.row_byte(self, index: Int, y: Int) -> u8 {
  require -max_reach <= index <= max_reach
  claim every i in 0..8 {
    is_set(result, 7 - i) == @is_inked(@rect.left + 8 * index + i, y)
  }

  if not @rect.has(@rect.left + 8 * index, y) { return 0 }
  byte = @rows[(y - @rect.top) * @rect.row_size() + index]
  first_pixels(byte, min(@rect.width() - 8 * index, 8))
}

fn first_pixels(byte: u8, count: Int) -> u8 {
  require 1 <= count <= 8

  byte & u8.wrap(0xff00 >> count)
}

pub spec fn Rect.encloses_ink_of(self, picture: Picture) -> Bool {
  every y in picture.rect.top..picture.rect.bottom {
    every x in picture.rect.left..picture.rect.right {
      if picture.is_inked(x, y) { @has(x, y) }
    }
  }
}

// Returns the smallest rectangle that has all the ink, or none if the picture is blank.
pub fn Picture.ink_rect(self) -> Rect? {
  claim (result else nowhere).encloses_ink_of(self)

  var left = @rect.right, top = @rect.bottom, right = @rect.left, bottom = @rect.top
  for y in @rect.top..@rect.bottom {
    for x in @rect.left..@rect.right {
      if @is_inked(x, y) {
        left = min(left, x)
        top = min(top, y)
        right = max(right, x + 1)
        bottom = max(bottom, y + 1)
      }
    }
  }

  if left < right and top < bottom { Rect { left, top, right, bottom } } else { none }
}
