// The protocol's patterns. They're in ISO 8859-1 and ignore case. `?` matches one character and `*`
// any run of them, and nothing else is special.
import glob

// Two names are the same if their keys are.
pub fn key_of(name: [u8]) -> Text { Text.from_latin1(name.map(lower)) }

fn lower(byte: u8) -> u8 {
  if byte is 'A'..='Z' | 0xc0..=0xd6 | 0xd8..=0xde { byte + 32 } else { byte }
}

// Whether a folder's or a file's name is one that clients may ask for.
pub fn is_plain(name: Str) -> Bool {
  name.bytes.all(byte => byte.is_letter() or byte.is_digit() or " ._-".has(byte))
}

pub type Pattern { wildcard: Text, min_size: Size }

pub fn Pattern.new(source: [u8]) -> Pattern {
  // With runs of stars merged, and `min_size`, a huge pattern costs no more than a long name.
  var escaped = List<u8>()
  for byte in source {
    if byte == '*' and escaped.last() == '*' { continue }
    if byte == '\\' { escaped.push('\\') }
    escaped.push(byte)
  }

  Pattern { wildcard: key_of(escaped), min_size: source.count(byte => byte != '*') }
}

pub fn Pattern.matches(self, key: Str) -> Bool {
  key.size >= @min_size and glob.matches_wildcard(@wildcard, key)
}
