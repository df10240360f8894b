// A row of ten pixels, ##.......#, with stray bits after it.
fn stroke() -> Picture {
  Picture { rect: Rect { left: -1, top: -1, right: 9, bottom: 0 }, rows: [0xc0, 0x7f] }
}

fn stroke_in(word: u32) -> List<u8> {
  (parse_format(word) else panic("not a format")).render(stroke(), stroke().rect)
}

expect stroke_in(0x0003) == [0xc0, 0x40]
expect stroke_in(0x0000) == [0x03, 0x02]
expect stroke_in(0x0203) == [0xc0, 0x40, 0, 0]
expect stroke_in(0x0300) == [0x03, 0x02, 0, 0, 0, 0, 0, 0]

// The byte order only matters within a unit of several bytes.
expect stroke_in(0x0202) == [0xc0, 0x40, 0, 0]
expect stroke_in(0x1202) == [0x40, 0xc0, 0, 0]
expect stroke_in(0x2202) == [0, 0, 0x40, 0xc0]
expect stroke_in(0x2201) == [0, 0, 0x02, 0x03]

test "a wider frame moves the pixels, and adds blank rows" {
  format = parse_format(0x0003) else panic("not a format")
  frame = Rect { left: -4, top: -2, right: 13, bottom: 0 }
  expect format.render(stroke(), frame) == [0, 0, 0, 0x18, 0x08, 0]
}

// That's 2 byte orders, 2 bit orders, 3 framings, and 10 pads with a unit that's no larger.
expect List.filled_by(1 << 16, word => parse_format(u32(word))).count(f => f is not none) == 120
expect parse_format(0x000c) is none
expect parse_format(0x1000) is none
expect parse_format(0x1_0000) is none

expect is_valid_hint(0x2203, 0x1f)
expect is_valid_hint(0x100c, 0x13)
expect not is_valid_hint(0x1000, 0x18)
expect not is_valid_hint(0x000c, 0x04)
expect not is_valid_hint(0, 0x20)
