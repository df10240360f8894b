const anyone: Envelope = Envelope { order: :big, sequence: 1 }

// A reply's offsets have 32 bits.
expect bitmaps_head(anyone, [0xffff_fffe, 1])[4..8] == [0x40, 0, 0, 9]
expect bitmaps_head(anyone, [0xffff_fffe, 2]) fails :too_large
