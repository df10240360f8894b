const square: Rect = Rect { left: -2, top: -3, right: 2, bottom: 1 }

expect Picture { rect: square, rows: [0x00, 0x40, 0x20, 0x00] }.ink_rect()
  == Rect { left: -1, top: -2, right: 1, bottom: 0 }

expect Picture { rect: square, rows: [0x0f; 4] }.ink_rect() is none

test "the ink touches every side of its rectangle" (rows: [u8; 4]) {
  drawn = Picture { rect: square, rows }
  ink = drawn.ink_rect() else return
  for x in [ink.left, ink.right - 1] { expect [-3, -2, -1, 0].any(y => drawn.is_inked(x, y)) }
  for y in [ink.top, ink.bottom - 1] { expect [-2, -1, 0, 1].any(x => drawn.is_inked(x, y)) }
}
