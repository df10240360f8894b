// The bitmaps that a query asks for. Their sizes are known before any is drawn, so that a reply of
// any size can be sent a piece at a time.
import ./bitmap { Format, decodes_to }
import ./font { Font }

pub data Images { font: Frozen<Font>, format: Format, codes: List<u16> }

pub fn Images.size_of(self, code: u16) -> Size {
  glyph = @font.glyphs.get(code) else return 0
  @format.image_size(@font.frame(glyph, @format.framing))
}

// A missing character has no bitmap. Any other has its own glyph's, with all of the ink.
pub spec fn Images.is_bitmap_of(self, image: [u8], code: u16) -> Bool {
  opaque
  match @font.glyphs.get(code) {
    none => image.is_empty()
    some(glyph) => {
      frame = @font.frame(glyph, @format.framing)
      decodes_to(image, @format, frame, glyph.picture) and frame.encloses_ink_of(glyph.picture)
    }
  }
}

pub fn Images.draw(self, code: u16) -> List<u8> {
  claim result.size == @size_of(code) and @is_bitmap_of(result, code)

  glyph = @font.glyphs.get(code) else return []
  @format.render(glyph.picture, @font.frame(glyph, @format.framing))
}

pub fn Images.sizes(self) -> List<Size> {
  claim result.size == @codes.size
  claim every i, code in @codes { result[i] == @size_of(code) }
  claim every i in 0..=@codes.size { result[..i].sum() == @size_of_first(i) }

  @codes.map(code => @size_of(code))
}

pub spec fn Images.size_of_first(self, count: Int) -> Int {
  require 0 <= count <= @codes.size

  @codes[..count].sum(code => @size_of(code))
}

pub spec fn Images.total_size(self) -> Int { @size_of_first(@codes.size) }

// Whether the first `count` bitmaps are in `bytes`, one after another from `at`.
pub spec fn Images.are_in(self, bytes: [u8], at: Int, count: Int) -> Bool {
  require 0 <= count <= @codes.size

  every i in 0..count {
    @is_at(bytes, at + @size_of_first(i), @size_of(@codes[i]), @codes[i])
  }
}

pub spec fn Images.is_at(self, bytes: [u8], at: Int, size: Int, code: u16) -> Bool {
  0 <= at <= at + size <= bytes.size and @is_bitmap_of(bytes[at..at + size], code)
}
