const letters: CodeRange = CodeRange { first: 65, last: 68 }
const everything: CodeRange = CodeRange { first: 0, last: 0xffff }

expect codes_of(:list([]), letters) == []
expect codes_of(:list([67, 0, 67, 0xffff]), letters) == [67, 0, 67, 0xffff]

expect codes_of(:ranges([]), letters) == [65, 66, 67, 68]
expect codes_of(:ranges([67, 68, 65, 65, 66]), letters) == [67, 68, 65, 66, 67, 68]
expect codes_of(:ranges([0x01fe, 0x0201]), everything) == [0x01fe, 0x01ff, 0x0200, 0x0201]
expect codes_of(:ranges([0xffff]), everything) == [0xffff]

expect codes_of(:ranges([65, 66, 67, 66]), letters) fails :bad_range(67, 66)
expect codes_of(:ranges([64, 66]), letters) fails :bad_range(64, 66)
expect codes_of(:ranges([65, 69]), letters) fails :bad_range(65, 69)
expect codes_of(:ranges([69]), letters) fails :bad_range(69, 68)

test "a query may ask for the largest font four times, and no more" {
  four_times: List<u16> = [0, 0xffff, 0, 0xffff, 0, 0xffff, 0, 0xffff]
  expect codes_of(:ranges(four_times), everything).size == 262_144
  expect codes_of(:ranges(four_times + [0xffff]), everything) fails :too_large
}
