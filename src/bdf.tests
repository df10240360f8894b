const sketch: [u8] = embed "../fonts/sketch.bdf"

const small = """
  STARTFONT 2.1
  FONT small
  SIZE 10 75 75
  STARTPROPERTIES 2
  NOTICE "a ""rough"" draft"
  FONT_ASCENT 5
  ENDPROPERTIES
  CHARS 1
  STARTCHAR A
  ENCODING 65
  DWIDTH 4 0
  BBX 3 2 -1 1
  ATTRIBUTES 01C0
  BITMAP
  a0
  40
  ENDCHAR
  ENDFONT
  """

fn drawing(glyph: Glyph) -> List<Text> {
  ink = glyph.ink
  List.filled_by(ink.height(), row => {
    List
      .filled_by(ink.width(), x => glyph.picture.is_inked(ink.left + x, ink.top + row))
      .map(is_inked => if is_inked { "#" } else { "." })
      .join("")
  })
}

fn glyph_of(file: [u8], code: u16) -> Glyph {
  parse(file).font.glyphs.get(code) else panic("there's no glyph {code}")
}

fn refusal_of(file: [u8]) -> Text {
  _ = parse(file) catch e { return e.text() }
  "none"
}

// Returns why `small` is refused after an edit.
fn problem_with(before: Str, after: Str) -> Text { refusal_of(small.replace(before, after)) }

test "a glyph's pixels and measurements are read" {
  glyph = glyph_of(small, 65)
  expect drawing(glyph) == ["#.#", ".#."]
  expect glyph.metrics()
    == font.Metrics { left: -1, right: 2, advance: 4, ascent: 3, descent: -1, attributes: 0x01c0 }
  expect drawing(glyph_of(sketch, 'W'))[3] == ".#..#.#..#."
}

test "properties are kept, with the font's name among them" {
  read_font = parse(small).font
  expect read_font.description.properties == [
    Property { name: concat(["NOTICE"]), value: :string(concat(["a \"rough\" draft"])) },
    Property { name: concat(["FONT_ASCENT"]), value: :number(5) },
    Property { name: concat(["FONT"]), value: :string(concat(["small"])) },
  ]
  expect (read_font.ascent(), read_font.descent()) == (5, -1)
  expect parse(sketch).font.description.default_char == 32
}

test "a property called COMMENTS isn't a comment" {
  expect parse(small.replace("NOTICE", "COMMENTS")).font.description.properties[0].name
    == "COMMENTS"
}

const keywords: List<Text> = [
  "STARTFONT", "COMMENT", "FONT", "SIZE", "STARTPROPERTIES", "ENDPROPERTIES", "CHARS", "STARTCHAR",
  "ENCODING", "DWIDTH", "BBX", "ATTRIBUTES", "BITMAP", "ENDCHAR", "ENDFONT",
]

test "a property is kept as it's written, however like a keyword its name and value are" {
  keyword = each(keywords)
  for name in ["{keyword}S", "{keyword}2", "{keyword}_BY", "{keyword}ed", "_{keyword}"] {
    file = small.replace("NOTICE", "{name} \"{keyword} 1\"\nNOTICE")
    expect parse(file).font.description.properties
      == [Property { name: concat([name]), value: :string(concat([keyword, " 1"])) }]
        + parse(small).font.description.properties
  }
}

test "line endings, comments and extra padding make no difference" {
  (before, after) = each(("\n", "\r\n"), ("\n", "\n\nCOMMENT hm\n"), ("a0", "A0ff"), ("a0", "bf"))
  expect drawing(glyph_of(small.replace(before, after), 65)) == ["#.#", ".#."]
}

expect parse(sketch).first_cut_line is none
expect parse(sketch.replace("\nF8\n", "\nF800\n")).first_cut_line is none
expect parse(sketch.replace("\nF8\n", "\nF80001\n")).first_cut_line == 30

test "ink outside a BBX is noticed in a glyph that's left out" {
  file = sketch.replace("\nF8\n", "\nFC\n").replace("ENCODING 65", "ENCODING -1")
  expect parse(file).first_cut_line == 30
}

test "blank margins aren't part of a glyph's extents" {
  expect glyph_of(small.replace("a0", "00"), 65).ink
    == Rect { left: 0, top: -2, right: 1, bottom: -1 }
}

test "a glyph that the protocol can't ask for is left out" {
  edited = sketch.replace("ENCODING 66", each("ENCODING -1", "ENCODING 65602"))
  expect parse(edited).font.glyphs.keys() == [32, 65, 68, 87, 106]
  expect parse(small.replace("ENCODING 65", "ENCODING -1 200")).font.glyphs.keys() == [200]
}

test "a file that's cut short anywhere is refused" {
  expect parse(small.bytes[..each(0..small.size)]) fails Error { .. }
}

test "two glyphs can't share a code" {
  expect parse(sketch.replace("ENCODING 66", "ENCODING 65")) fails Error {
    problem: "two glyphs have the code 65",
    ..,
  }
}

expect problem_with("STARTFONT", "hello") == "line 1: this isn't a BDF font"
expect problem_with("FONT small\n", "") == "line 17: the font has no FONT line"
expect problem_with("small", "sm*") == "line 2: a font's name can't have * or ?"
expect problem_with("small", "x".repeat(256)) == "line 2: a font's name needs 1 to 255 bytes"
expect problem_with("75 75", "75 75 4").starts_with("line 3: only fonts with one bit")
expect problem_with("ASCENT 5", "ASCENT five").starts_with("line 6: a property needs")
expect problem_with("ENCODING 65\n", "") == "line 13: the glyph has no ENCODING"
expect problem_with("ENCODING 65", "ENCODING -1") == "line 18: no glyph has a code from 0 to 65535"
expect problem_with("DWIDTH 4 0", "DWIDTH 4 4") == "line 11: DWIDTH needs a width, and then 0"
expect problem_with("3 2 -1 1", "-3 2 -1 1").starts_with("line 12: a glyph's width and height")
expect problem_with("3 2 -1 1", "3 2 2046 1").starts_with("line 12: 2049 is more than 2048 pixels")
expect problem_with("3 2 -1 1", "9 2 -1 1") == "line 15: the row is narrower than BBX says"
expect problem_with("40\n", "") == "line 16: BBX says 2 rows, but there are 1"
expect problem_with("40\n", "4g\n") == "line 16: expected ENDCHAR, or pairs of hex digits"
expect problem_with("rough", "x".repeat(1 << 20)) == "line 5: the properties take over 1 MiB"
expect problem_with("ASCENT 5", "ASCENT 2147483648").ends_with("has to fit in 32 bits")
expect problem_with("ASCENT 5", "ASCENT 5000").starts_with("line 6: 5000 is more than 2048 pixels")
expect problem_with("DWIDTH 4 0\n", "") == "line 13: the glyph has no DWIDTH"
expect problem_with("BBX 3 2 -1 1\n", "") == "line 13: the glyph has no BBX"
expect problem_with("BITMAP\n", "") == "line 16: the glyph has no BITMAP"

// Each of these could be read as a font, but not as the one that was drawn.
expect problem_with("STARTCHAR A\n", "") == "line 9: ENCODING has no STARTCHAR before it"
expect problem_with("STARTCHAR", "STARTCHR") == "line 10: ENCODING has no STARTCHAR before it"

expect problem_with("ENDPROPERTIES\nCHARS 1\nSTARTCHAR A\n", "")
  == "line 7: ENCODING has no STARTCHAR before it"

expect problem_with("STARTPROPERTIES 2\n", "")
  == "line 6: ENDPROPERTIES has no STARTPROPERTIES before it"

expect problem_with("BITMAP", "ENCODING 66\nBITMAP") == "line 14: the glyph has a second ENCODING"
expect problem_with("BITMAP", "DWIDTH 5 0\nBITMAP") == "line 14: the glyph has a second DWIDTH"
expect problem_with("BITMAP", "BBX 3 2 0 0\nBITMAP") == "line 14: the glyph has a second BBX"
expect problem_with("ENDFONT", "STARTFONT 2.1\nENDFONT") == "line 18: a second font starts here"
expect problem_with("BITMAP", "STARTFONT 2.1\nBITMAP") == "line 14: a second font starts here"
expect problem_with("SIZE", "FONT other\nSIZE") == "line 3: the font has a second FONT line"

expect problem_with("STARTCHAR", "STARTPROPERTIES 1\nWEIGHT 10\nENDPROPERTIES\nSTARTCHAR")
  == "line 9: the font has a second STARTPROPERTIES"

expect problem_with("BITMAP", "ENDPROPERTIES\nBITMAP")
  == "line 14: ENDPROPERTIES has no STARTPROPERTIES before it"

expect problem_with("ENDFONT", "ENDFONT\n\nSTARTCHAR B") == "line 20: a glyph comes after ENDFONT"
expect problem_with("SIZE", "\0\0\0\0").starts_with("line 3: there are zero bytes")

expect problem_with("CHARS 1\n", "") == "line 17: the font has no CHARS line"
expect problem_with("CHARS 1", "CHARS 2") == "line 8: CHARS says 2, but the file has 1 glyph"
expect problem_with("CHARS 1", "CHARS 1\nCHARS 1") == "line 9: the font has a second CHARS line"
expect problem_with("NOTICE", "CHARS 1\nNOTICE") == "line 5: CHARS can't be among the properties"
expect problem_with("BITMAP", "CHARS 1\nBITMAP") == "line 14: CHARS can't be inside a glyph"
expect problem_with("ENDFONT", "ENDFONT\nCHARS 1") == "line 19: CHARS comes after ENDFONT"

// Returns why each keyword is refused, if it's put on a line before `next` and that line is blamed.
fn misplaced_before(next: Str, value: Str) -> List<Text> {
  file = "{small}\nCOMMENT last"
  blame = "line {1 + (file.lines().find(next) else panic("no such line"))}: "
  keywords.filter_map(keyword => {
    refusal = refusal_of(file.replace(next, "{keyword} {value}\n{next}"))
    "{keyword}: {try refusal.strip_prefix(blame)}"
  })
}

expect misplaced_before("ENDFONT", "1") == [
  "STARTFONT: a second font starts here",
  "FONT: the font has a second FONT line",
  "STARTPROPERTIES: the font has a second STARTPROPERTIES",
  "ENDPROPERTIES: ENDPROPERTIES has no STARTPROPERTIES before it",
  "CHARS: the font has a second CHARS line",
  "ENCODING: ENCODING has no STARTCHAR before it",
  "BBX: BBX has no STARTCHAR before it",
  "BITMAP: BITMAP has no STARTCHAR before it",
  "ENDCHAR: ENDCHAR has no STARTCHAR before it",
]

expect misplaced_before("FONT_ASCENT 5", "1") == [
  "STARTFONT: a second font starts here",
  "STARTPROPERTIES: the font has a second STARTPROPERTIES",
  "CHARS: CHARS can't be among the properties",
  "ENCODING: ENCODING has no STARTCHAR before it",
]

expect misplaced_before("FONT_ASCENT 5", `"1"`) == [
  "STARTFONT: a second font starts here",
  "STARTPROPERTIES: the font has a second STARTPROPERTIES",
]

expect misplaced_before("BITMAP", "0001") == [
  "STARTFONT: a second font starts here",
  "FONT: FONT can't be inside a glyph",
  "STARTPROPERTIES: STARTPROPERTIES can't be inside a glyph",
  "ENDPROPERTIES: ENDPROPERTIES has no STARTPROPERTIES before it",
  "CHARS: CHARS can't be inside a glyph",
  "STARTCHAR: the glyph has no BITMAP",
  "ENCODING: the glyph has a second ENCODING",
  "DWIDTH: the glyph has a second DWIDTH",
  "BBX: the glyph has a second BBX",
  "ENDCHAR: the glyph has no BITMAP",
  "ENDFONT: the glyph has no BITMAP",
]

expect misplaced_before("COMMENT last", "1") == [
  "CHARS: CHARS comes after ENDFONT",
  "STARTCHAR: a glyph comes after ENDFONT",
  "ENCODING: a glyph comes after ENDFONT",
  "BBX: a glyph comes after ENDFONT",
  "BITMAP: a glyph comes after ENDFONT",
  "ENDCHAR: a glyph comes after ENDFONT",
]

test "CHARS needs a whole number from 0 up" {
  expect problem_with("CHARS 1", "CHARS {each("six", "-1", "", "1.0", "1 1", "\"1\"")}")
    == "line 8: CHARS needs a whole number from 0 up"
}

test "a file is read just if it has at least as many glyphs as CHARS says, with a code or not" {
  extra = "STARTCHAR x\nENCODING {each(-1, 65_536)}\nDWIDTH 0 0\nBBX 0 0 0 0\nBITMAP\nENDCHAR\n"
  (declared, extras) = (each(0..10), each(0..3))
  file = sketch.replace("CHARS 6\n", "CHARS {declared}\n{extra.repeat(extras)}")
  if declared <= 6 + extras {
    expect parse(file).font.glyphs == parse(sketch).font.glyphs
  } else {
    problem = "CHARS says {declared}, but the file has {6 + extras} glyphs"
    expect refusal_of(file) == "line 12: {problem}"
  }
}

// These do no harm.
expect problem_with("\n", "\nCOMMENT\nCOMMENT----\n") == "none"
expect problem_with("ENDFONT", "ENDFONT\nCOMMENT done\n\u{1a}") == "none"
expect problem_with("SIZE", "DWIDTH 4 0\nSIZE") == "none"
expect problem_with("NOTICE", "ENCODING") == "none"
expect problem_with("NOTICE", "CHARS") == "none"
expect problem_with("STARTPROPERTIES 2", "STARTPROPERTIES 9") == "none"

fn sketch_lines() -> List<Text> { sketch.utf8_lossy().lines().map(line => "{line}\n") }

test "a slip in one line never costs a glyph, or changes one" {
  whole = parse(sketch).font
  for at, line in sketch_lines() {
    for slip in ["", "X{line}", line[1..], line.lower_ascii(), "COMMENT {line}", line + line] {
      var lines = sketch_lines()
      lines[at] = slip
      damaged = parse(lines.join("")).font catch _ { continue }
      expect damaged.glyphs == whole.glyphs
    }
  }
}

// Whether it's a line that a font or a glyph has only one of.
fn is_single(line: Str) -> Bool {
  line.trim().cut(' ').0 is "STARTFONT" | "FONT" | "STARTPROPERTIES" | "ENDPROPERTIES" | "CHARS"
    | "STARTCHAR" | "ENCODING" | "BBX" | "BITMAP" | "ENDCHAR"
}

test "lines that are pasted in again are refused, if there can be only one of any of them" {
  lines = small.lines().map(line => "{line}\n")
  from = each(0..lines.size - 1)
  for to in from + 1..lines.size {
    pasted = lines[from..to]
    if not pasted.any(line => is_single(line)) { continue }
    for at in 0..lines.size {
      expect parse(
        [lines[..at].join(""), pasted.join(""), lines[at..].join("")].join("")
      ) fails Error { .. }
    }
  }
}

test "a value that's mistyped is blamed on its own line" {
  typo = each("x", "8000", "-8000", "99999999999")
  for at, line in sketch_lines() {
    words = line.words().map(word => "{word}")
    for place in 1..words.size {
      var lines = sketch_lines(), mistyped = copy words
      mistyped[place] = typo
      lines[at] = "{mistyped.join(" ")}\n"
      _ = parse(lines.join("")) catch e { expect e.line_number == at + 1 }
    }
  }
}

test "a number that's put in quotes is blamed on its own line, unless the font is the same" {
  whole = parse(sketch).font
  for at, line in sketch_lines() {
    words = line.words().map(word => "{word}")
    for place, word in words {
      if word.to_int() is none { continue }
      var lines = sketch_lines(), mistyped = copy words
      mistyped[place] = "\"{word}\""
      lines[at] = "{mistyped.join(" ")}\n"
      accepted = parse(lines.join("")).font catch e {
        expect e.line_number == at + 1
        continue
      }

      expect accepted.description == whole.description and accepted.glyphs == whole.glyphs
    }
  }
}

test "whichever lines are lost, a file is only read if it still has every glyph as it was drawn" {
  whole = parse(sketch).font
  lines = sketch_lines()
  from = each(0..lines.size)
  for to in from..lines.size {
    left = lines[..from] + lines[to..]
    damaged = parse(left.join("")).font catch _ { continue }
    expect damaged.glyphs == whole.glyphs
    for keyword in ["STARTCHAR", "ENCODING", "DWIDTH", "BBX", "BITMAP", "ENDCHAR"] {
      expect left.count(line => line.starts_with(keyword)) == damaged.glyphs.size
    }
  }
}

// A crash can leave zeros in place of what hadn't reached the disk.
test "a file with a hole in it is refused" {
  size = each(1, 64, 100)
  for from in 0..sketch.size - size {
    holed = concat([sketch[..from], List.filled(size, u8(0)), sketch[from + size..]])
    expect parse(holed) fails Error { .. }
  }
}

test "a font is read just if every depth that it gives is 1, wherever in its header they are" {
  depth = each("1", "0", "2", "4", "8", "10", "-1", "", "gray", "1 2", "\"2\"")
  var lines = sketch_lines()
  lines[3] = each("SIZE 10 75 75\n", "SIZE 10 75 75 1\n", "BITS_PER_PIXEL 1\n")
  for at in 1..=12 {
    file = "{lines[..at].join("")}BITS_PER_PIXEL {depth}\n{lines[at..].join("")}"
    if depth == "1" {
      expect parse(file).font.glyphs == parse(sketch).font.glyphs
      expect refusal_of(file.replace("STARTFONT 2.1", "STARTFONT 2.1\nSIZE 10 75 75 2"))
        .starts_with("line 2:")
    } else {
      expect refusal_of(file).starts_with("line {at + 1}:")
    }
  }
}
