expect key_of("Sketch 2.v1_a-b.BdF") == "sketch 2.v1_a-b"
expect key_of("a.bdf.bdf") == "a.bdf"
expect key_of("sketch") is none

test "a short name has only ASCII letters, digits, spaces, dots, _ and -" {
  allowed = "abcdefghijklmnopqrstuvwxyzABCDEFGHIJKLMNOPQRSTUVWXYZ0123456789 ._-"
  for code in 0..256 {
    name = Text.from_latin1(['a', u8(code), 'b'])
    expect (key_of("{name}.bdf") is not none) == allowed.bytes.has(u8(code))
  }
}
