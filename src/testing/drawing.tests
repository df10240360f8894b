// Fonts for tests to generate, and how an editor would save them. This shares no code with the
// server.

type Small = Int where -12 <= it <= 12
type Height = Int where 0 <= it <= 3
pub type Width = Int where 0 <= it <= 70  // Enough to need a second unit of the largest size.
type Slot = Int where 0 <= it < 8

// The box's lower left corner is at `x` and `y`, and `seed` decides its pixels.
pub data Drawing {
  width: Width,
  height: Height,
  x: Small,
  y: Small,
  advance: Small,
  attributes: u16,
  seed: u32,
}

// The glyphs' codes run from 252, so they can be either side of a row's end.
pub data Typeface { glyphs: List<(Slot, Drawing)>, ascent: Small?, descent: Small?, weight: i32 }
  where 1 <= glyphs.size <= 5

pub fn Typeface.by_code(self) -> Map<Int, Drawing> {
  Map.of(@glyphs, ((slot, drawing)) => (252 + slot, drawing))
}

// A seed of 0 is blank. Others are sparse or dense, so that some have margins.
fn Drawing.is_inked(self, column: Int, row: Int) -> Bool {
  noise = (@seed *% 2_654_435_761) ^ u32(column + 100 * row)
  @seed != 0 and ((noise *% 2_246_822_519) >> 28) <= @seed % 16
}

// Returns the inked pixels in reading order, with y counted upward from the baseline.
pub fn Drawing.ink(self) -> List<(Int, Int)> {
  var pixels = List<(Int, Int)>()
  for row in 0..@height {
    for column in 0..@width {
      if @is_inked(column, row) { pixels.push((@x + column, @y + @height - 1 - row)) }
    }
  }

  pixels
}

fn Drawing.hex_row(self, row: Int) -> Text {
  bytes = List.filled_by(@width.ceil_div(8), at => {
    List
        .filled_by(8, bit => 8 * at + bit < @width and @is_inked(8 * at + bit, row))
        .map(is_inked => if is_inked { "1" } else { "0" })
        .join("")
        .parse_digits(2)
      else panic("not binary")
  })

  bytes.map(byte => byte.hex(2)).join("")
}

// No BBX is wider than `max_box`, even if its rows are.
pub fn Typeface.file(self, name: Str, max_box: Width = 70) -> Text {
  var text = "STARTFONT 2.1\nFONT {name}\nSTARTPROPERTIES 3\nWEIGHT {@weight}\n"
  if @ascent is some(ascent) { text.add("FONT_ASCENT {ascent}\n") }
  if @descent is some(descent) { text.add("FONT_DESCENT {descent}\n") }
  text.add("ENDPROPERTIES\nCHARS {@by_code().size}\n")
  for code, drawn in @by_code() {
    text.add("STARTCHAR c{code}\nENCODING {code}\nDWIDTH {drawn.advance} 0\n")
    text.add("BBX {min(drawn.width, max_box)} {drawn.height} {drawn.x} {drawn.y}\n")
    text.add("ATTRIBUTES {drawn.attributes.hex(4)}\nBITMAP\n")
    for row in 0..drawn.height { text.add("{drawn.hex_row(row)}\n") }
    text.add("ENDCHAR\n")
  }

  "{text}ENDFONT\n"
}
