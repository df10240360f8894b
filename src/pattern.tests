fn matches(pattern: [u8], name: [u8]) -> Bool { Pattern(pattern).matches(key_of(name)) }

expect matches("-*-SKETCH-*--1?-*", "-Draft-Sketch-Medium-R-Normal--10-100")
expect not matches("sketch", "sketchy")
expect not matches("", "a")
expect matches("[a]\\*", "[A]\\b")

// É matches é, but × isn't the capital of ÷.
expect matches([0xc9, '?'], [0xe9, 0xff])
expect not matches([0xd7], [0xf7])

fn matches_slowly(pattern: [u8], name: [u8]) -> Bool {
  first = pattern.first() else return name.is_empty()
  if first == '*' and matches_slowly(pattern[1..], name) { return true }
  if name.is_empty() { return false }
  if first == '*' { return matches_slowly(pattern, name[1..]) }
  (first == '?' or first == name[0]) and matches_slowly(pattern[1..], name[1..])
}

type Symbol = Int where 0 <= it < 5
type Letter = Int where 0 <= it < 3
type Symbols = List<Symbol> where it.size <= 8
type Letters = List<Letter> where it.size <= 8

const alphabet: [u8; 5] = ['a', '\\', 0xe9, '?', '*']

test "matching agrees with a plain version" (symbols: Symbols, letters: Letters) {
  pattern = symbols.map(i => alphabet[i])
  name = letters.map(i => alphabet[i])
  expect matches(pattern, name) == matches_slowly(pattern, name)
}
