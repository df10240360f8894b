// The bitmaps that a query asks for. Their sizes are known before any is drawn, so that a reply of
// any size can be sent a piece at a time.
import ./bitmap { Format, decodes_to }
import ./font { Font }

pub data Images { font: Frozen<Font>, format: Format, codes: List<u16> }

pub fn Images.size_of(self, code: u16) -> Size {
  glyph = @font.glyphs.get(code) else return 0
  @format.image_size(@font.frame(glyph, @format.framing))
}

pub fn Images.draw(self, code: u16) -> List<u8> {
  // A missing character has no bitmap. Any other has its own glyph's, with all of the ink.
  claim result.size == @size_of(code)
  claim match @font.glyphs.get(code) {
    none => result.is_empty()
    some(glyph) => {
      frame = @font.frame(glyph, @format.framing)
      decodes_to(result, @format, frame, glyph.picture) and frame.encloses_ink_of(glyph.picture)
    }
  }

  glyph = @font.glyphs.get(code) else return []
  @format.render(glyph.picture, @font.frame(glyph, @format.framing))
}

pub fn Images.sizes(self) -> List<Size> {
  claim result.size == @codes.size
  claim every i, code in @codes { result[i] == @size_of(code) }

  @codes.map(code => @size_of(code))
}
