// A solid block of ink, at most eight pixels wide.
fn block(left: Int, top: Int, right: Int, bottom: Int, advance: Int) -> Glyph {
  rect = Rect { left, top, right, bottom }
  Glyph(Picture { rect, rows: List.filled(rect.height() * rect.row_size(), u8(0xff)) }, advance, 0)
}

fn font_of(glyphs: [(u16, Glyph)]) -> Font {
  description = Description { name: concat(["test"]), ascent: 8, descent: 1 }
  Font.of(description, Map.of_pairs(glyphs)) else panic("no glyphs")
}

test "the bounds and frames cover every glyph" {
  hook = block(-1, -5, 2, 3, 3)
  font = font_of([(106, hook), (65, block(1, -7, 5, 0, 6))])
  expect font.codes == CodeRange { first: 65, last: 106 }
  expect font.min_bounds
    == Metrics { left: -1, right: 2, advance: 3, ascent: 5, descent: 0, attributes: 0 }
  expect font.max_bounds
    == Metrics { left: 1, right: 5, advance: 6, ascent: 7, descent: 3, attributes: 0 }

  expect font.frame(hook, :min) == Rect { left: -1, top: -5, right: 2, bottom: 3 }
  expect font.frame(hook, :max_width) == Rect { left: -1, top: -5, right: 6, bottom: 3 }
  expect font.frame(hook, :max) == Rect { left: -1, top: -8, right: 6, bottom: 3 }
}

test "the flags describe the ink" {
  tidy = font_of([(65, block(0, -8, 5, 1, 5)), (66, block(0, 0, 0, 0, 4))])
  expect tidy.has_every_code() and tidy.has_ink_inside() and not tidy.may_overlap

  kerned = font_of([(65, block(0, -8, 6, 1, 5)), (67, block(0, 0, 0, 0, 4))])
  expect not kerned.has_every_code() and not kerned.has_ink_inside() and kerned.may_overlap
  expect not font_of([(65, block(0, -9, 5, 1, 5))]).has_ink_inside()
}

test "a font with several rows of codes reports whole rows" {
  dot = block(0, -1, 1, 0, 2)
  expect font_of([(0x0141, dot), (0x0142, dot)]).codes == CodeRange { first: 0x0141, last: 0x0142 }
  expect font_of([(0x0041, dot), (0x0102, dot)]).codes == CodeRange { first: 0, last: 0x01ff }
}

expect block(0, 0, 0, 0, 0).metrics() == Metrics { ..missing, left: 1, right: 1 }
expect block(0, 0, 0, 0, 4).metrics() == Metrics { ..missing, advance: 4 }
expect Font.of(Description { name: concat(["empty"]) }, Map()) is none
