// What the claims of src/bdf.stet know about a file. These look at each line by itself, know
// nothing of how a file is arranged, and share no code with the reader.

// What some lines say about glyphs.
pub spec data Tally {
  codes: List<Int> = [],          // one for each ENCODING line
  declared: List<Int> = [],       // one for each CHARS line
  has_stray_minus: Bool = false,  // whether an ENCODING line has a number below -1
}

pub spec fn Tally.plus(self, later: Tally) -> Tally {
  Tally {
    codes: @codes + later.codes,
    declared: @declared + later.declared,
    has_stray_minus: @has_stray_minus or later.has_stray_minus,
  }
}

pub spec fn as_list(number: Int?) -> [Int] {
  if number is some(only) { [only] } else { [] }
}

pub spec fn tally(text: [u8]) -> Tally {
  if text.is_empty() { return Tally {} }
  (line, after) = text.cut('\n')
  tally_of_line(keyword_of(line.trim()), arguments_of(line.trim())).plus(tally(after else []))
}

// A number that can't be read counts as -1.
pub spec fn tally_of_line(keyword: [u8], arguments: [u8]) -> Tally {
  // With a quoted string, a line is a property that happens to have a keyword's name.
  if arguments.starts_with("\"") { return Tally {} }
  if keyword == "CHARS" { return Tally { declared: [parsed_int(arguments) else -1] } }
  if keyword != "ENCODING" { return Tally {} }
  Tally { codes: [code_in(arguments) else -1], has_stray_minus: goes_below_minus_one(arguments) }
}

// The code is the last number, since it may follow a -1.
spec fn code_in(arguments: [u8]) -> Int? { parsed_int(try arguments.word_list().last()) }

spec fn goes_below_minus_one(arguments: [u8]) -> Bool {
  any word in arguments.word_list() { parsed_int(word) is some(number) and number < -1 }
}

pub spec fn has_end(text: [u8]) -> Bool {
  if text.is_empty() { return false }
  (line, after) = text.cut('\n')
  keyword_of(line.trim()) == "ENDFONT" or has_end(after else [])
}

pub spec fn keyword_of(line: [u8]) -> [u8] {
  line[..line.find_where(byte => byte.is_space()) else line.size]
}

pub spec fn arguments_of(line: [u8]) -> [u8] { line[keyword_of(line).size..].trim() }

// Whether the lines of `text` before `rest` come to `passed`. ENDFONT isn't tallied, since a
// property may have that name.
pub spec fn has_passed(text: [u8], rest: [u8], passed: Tally) -> Bool {
  tally(text) == passed.plus(tally(rest)) and if has_end(rest) { has_end(text) }
}

// Whether the lines of `text` before `rest` come to just this one.
pub spec fn has_passed_line(text: [u8], rest: [u8], keyword: [u8], arguments: [u8]) -> Bool {
  has_passed(text, rest, tally_of_line(keyword, arguments))
    and has_end(text) == (keyword == "ENDFONT" or has_end(rest))
}
