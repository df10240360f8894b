// A font: its glyphs by code, and the measurements that the protocol reports.
import ./bitmap { Framing }
import ./picture { Coordinate, Picture, Rect, nowhere }

// The protocol's XCHARINFO.
pub data Metrics {
  left: Coordinate,
  right: Coordinate,
  advance: Coordinate,
  ascent: Coordinate,
  descent: Coordinate,
  attributes: u16,
}

// How the protocol says that a font lacks a character.
pub const missing: Metrics = Metrics {
  left: 0,
  right: 0,
  advance: 0,
  ascent: 0,
  descent: 0,
  attributes: 0,
}

pub type Glyph {
  pub readonly picture: Picture,
  pub readonly ink: Rect,
  pub readonly advance: Coordinate,
  pub readonly attributes: u16,
}
  claim @ink.encloses_ink_of(@picture)

  // No glyph can be mistaken for a missing one.
  claim @metrics() != missing

pub fn Glyph.new(take drawn: Picture, advance: Coordinate, attributes: u16) -> Glyph {
  claim result.picture == drawn and result.advance == advance and result.attributes == attributes

  // The protocol has a blank glyph of no width say that it exists by equal bearings that aren't 0.
  blank = if advance == 0 { Rect { ..nowhere, left: 1, right: 1 } } else { nowhere }
  Glyph { ink: drawn.ink_rect() else blank, picture: drawn, advance, attributes }
}

pub fn Glyph.metrics(self) -> Metrics {
  Metrics {
    left: @ink.left,
    right: @ink.right,
    advance: @advance,
    ascent: -@ink.top,
    descent: @ink.bottom,
    attributes: @attributes,
  }
}

// Names and strings are in ISO 8859-1, as they're sent.
pub type Name = List<u8> where 1 <= it.size <= 255
pub type Value = string(List<u8>) | number(i32)
pub data Property { name: List<u8>, value: Value }

// What a font file says apart from its glyphs. If it gives no ascent or descent, the glyphs' is
// used.
pub data Description {
  name: Name,
  ascent: Coordinate? = none,
  descent: Coordinate? = none,
  default_char: u16? = none,
  properties: List<Property> = [],
}

// Both ends are included.
pub data CodeRange { first: u16, last: u16 } where first <= last

pub fn CodeRange.size(self) -> Size { Int(@last) - @first + 1 }

pub type Font {
  pub readonly description: Description,
  pub readonly glyphs: Map<u16, Glyph>,
  pub readonly codes: CodeRange,
  pub readonly min_bounds: Metrics,
  pub readonly max_bounds: Metrics,
  pub readonly may_overlap: Bool,  // whether two glyphs side by side can share a column
}
  claim @min_bounds.left <= @max_bounds.right and -@max_bounds.ascent <= @max_bounds.descent
  claim every code, glyph in @glyphs {
    @codes.first <= code <= @codes.last and is_within(glyph.ink, @min_bounds, @max_bounds)
  }

spec fn is_within(ink: Rect, low: Metrics, high: Metrics) -> Bool {
  low.left <= ink.left
    and ink.right <= high.right
    and -high.ascent <= ink.top
    and ink.bottom <= high.descent
}

// Returns none if there are no glyphs.
pub fn Font.of(take description: Description, take glyphs: Map<u16, Glyph>) -> Font? {
  claim match result {
    none => (old glyphs).is_empty()
    some(font) => identical(font.glyphs, old glyphs)
  }

  if glyphs.is_empty() { return none }

  var first = glyphs.key_at(0), last = first
  var low = glyphs.value_at(0).metrics(), high = low
  for code, glyph in glyphs {
    first = min(first, code)
    last = max(last, code)
    low = combine(low, glyph.metrics(), (a, b) => min(a, b))
    high = combine(high, glyph.metrics(), (a, b) => max(a, b))
  }

  may_overlap = glyphs.any((_, glyph) => glyph.ink.right - glyph.advance > low.left)
  codes = reported_codes(CodeRange { first, last })
  Font { description, glyphs, codes, min_bounds: low, max_bounds: high, may_overlap }
}

fn combine(a: Metrics, b: Metrics, pick: fn(Int, Int) -> Int) -> Metrics {
  Metrics {
    left: pick(a.left, b.left),
    right: pick(a.right, b.right),
    advance: pick(a.advance, b.advance),
    ascent: pick(a.ascent, b.ascent),
    descent: pick(a.descent, b.descent),
    attributes: u16(pick(a.attributes, b.attributes)),
  }
}

// Some clients read a range as a run of codes, and others as a block of rows and columns. Whole
// rows are the same characters in the same order to both.
fn reported_codes(used: CodeRange) -> CodeRange {
  if used.first / 256 == used.last / 256 { return used }
  CodeRange { first: used.first / 256 * 256, last: used.last / 256 * 256 + 255 }
}

pub fn Font.ascent(self) -> Coordinate { @description.ascent else @max_bounds.ascent }

pub fn Font.descent(self) -> Coordinate { @description.descent else @max_bounds.descent }

pub fn Font.metrics_at(self, code: u16) -> Metrics {
  claim if @glyphs.get(code) is some(glyph) { result == glyph.metrics() }
  claim (result == missing) == not @glyphs.has(code)

  @glyphs.get(code)?.metrics() else missing
}

pub fn Font.has_every_code(self) -> Bool { @glyphs.size == @codes.size() }

// Whether all ink is between its glyph's origin and the next, and within the font's ascent and
// descent.
pub fn Font.has_ink_inside(self) -> Bool {
  @max_bounds.ascent <= @ascent()
    and @max_bounds.descent <= @descent()
    and @glyphs.all(
      (_, glyph) => glyph.ink.width() == 0
        or (glyph.ink.left >= 0 and glyph.ink.right <= glyph.advance)
    )
}

// Returns the rectangle that a glyph's bitmap covers.
pub fn Font.frame(self, glyph: Glyph, framing: Framing) -> Rect {
  // No framing cuts any ink off.
  claim if is_within(glyph.ink, @min_bounds, @max_bounds) { result.encloses_ink_of(glyph.picture) }

  left = min(@min_bounds.left, 0)
  right = max(@max_bounds.right, @max_bounds.advance)
  match framing {
    :min => glyph.ink
    :max_width => Rect { ..glyph.ink, left, right }
    :max => {
      top = -max(@ascent(), @max_bounds.ascent)
      Rect { left, top, right, bottom: max(@descent(), @max_bounds.descent) }
    }
  }
}
