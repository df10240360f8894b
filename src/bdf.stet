// Reads a font in Adobe's Glyph Bitmap Distribution Format, which font editors export. Keywords
// that the protocol has no use for are skipped, and so is the count of properties. But a line
// that's out of place is never skipped, since a glyph could be lost with it.
import codec
import ./bdf_lines {
  Tally, arguments_of, as_list, has_end, has_passed, has_passed_line, keyword_of, tally,
  tally_of_line,
}
import ./font { Description, Font, Glyph, Name, Property, Value }
import ./picture { Coordinate, Picture, Rect, Span, max_reach }

const max_properties_size = 1 << 20  // They all go in one reply.

pub data Error { line_number: Int, problem: Text }

Error is Shown {
  fn text(self) -> Text { "line {@line_number}: {@problem}" }
}

// `first_cut_line` is the first line with ink outside its glyph's BBX. The font lacks such ink.
pub data Parsed { font: Font, first_cut_line: Int? }

// `rest` is what's unread, and `line_number` is that of the last line that was read.
type Reader { rest: [u8], line_number: Int = 0, first_cut_line: Int? = none }

// The lines from STARTPROPERTIES to ENDPROPERTIES, and the measurements among them.
type Properties {
  all: List<Property> = [],
  ascent: Coordinate? = none,
  descent: Coordinate? = none,
  default_char: u16? = none,
}

// The CHARS line.
type Declaration { glyph_count: Int, line_number: Int } where glyph_count >= 0

pub fn parse(file: [u8]) -> Parsed fails Error {
  // No glyph is lost or made up, wherever in the file its ENCODING line is.
  claim if succeeds {
    every code: u16 { result.font.glyphs.has(code) == tally(file).codes.has(code) }
  }

  // A stray minus doesn't cost a glyph either, since its file is refused.
  claim if succeeds { not tally(file).has_stray_minus }

  // A file that stops before its ENDFONT is refused.
  claim if succeeds { has_end(file) }

  // So is one that doesn't say once how many glyphs it has, or has fewer. Each has an ENCODING.
  claim if succeeds {
    tally(file).declared is [count] and 0 <= count <= tally(file).codes.size
  }

  var reader = Reader { rest: file }
  if reader.next_statement().0 != "STARTFONT" { reader.refuse("this isn't a BDF font") }

  var name: Name? = none, properties: Properties? = none, glyphs = Map<u16, Glyph>()
  var declaration: Declaration? = none, glyph_count = 0  // That includes any that are left out.
  spec var codes: List<Int> = []
  loop {
    invariant has_passed(file, reader.rest, Tally {
      codes,
      declared: as_list(declaration?.glyph_count),
    })

    invariant codes.size == glyph_count and every code: u16 { glyphs.has(code) == codes.has(code) }

    (keyword, arguments) = reader.next_statement()
    match keyword {
      "FONT" if name is none => name = reader.font_name(arguments)
      "SIZE" => if arguments.words().get(3) is some(depth) { reader.check_depth(depth) }
      "BITS_PER_PIXEL" => reader.check_depth(arguments)
      "STARTPROPERTIES" if properties is none => properties = reader.read_properties()
      "CHARS" if declaration is none => declaration = reader.declaration(arguments)
      "STARTCHAR" => {
        spec ahead = tally(reader.rest).codes
        reader.read_glyph(edit glyphs)
        spec codes = codes + [ahead[0]]
        glyph_count += 1
      }
      "ENDFONT" => break
      else => reader.check_place(:font, keyword)
    }
  }

  reader.read_trailer()
  known_name = name else reader.refuse("the font has no FONT line")
  check_count(declaration else reader.refuse("the font has no CHARS line"), glyph_count)
  description = describe(known_name, properties else Properties {})
  drawn = Font.of(description, glyphs) else reader.refuse("no glyph has a code from 0 to 65535")
  Parsed { font: drawn, first_cut_line: reader.first_cut_line }
}

fn Reader.refuse(self, problem: Str) -> never fails Error {
  fail Error { line_number: @line_number, problem }
}

fn Reader.take_line(edit self) -> [u8] {
  claim has_passed_line(old @rest, @rest, keyword_of(result), arguments_of(result))

  (line, after) = @rest.cut('\n')
  @rest = after else []
  @line_number += 1
  line.trim()
}

// Returns the next line that isn't blank or a comment.
fn Reader.next_line(edit self) -> [u8] fails Error {
  claim if succeeds {
    has_passed_line(old @rest, @rest, keyword_of(result), arguments_of(result))
  }

  loop {
    invariant has_passed_line(old @rest, @rest, [], [])

    if @rest.is_empty() { @refuse("the file ends before ENDFONT") }
    line = @take_line()
    if line.has(0) {
      @refuse("there are zero bytes here, so part of the file wasn't saved")
    }

    if not line.is_empty() and not is_comment(line) { return line }
  }
}

// COMMENT-- starts a comment, but COMMENTS and COMMENT_BY could be the names of properties.
fn is_comment(line: [u8]) -> Bool {
  line.starts_with("COMMENT")
    and not (line.get("COMMENT".size) is some(next)
      and (next.is_letter() or next.is_digit() or next == '_'))
}

fn Reader.next_statement(edit self) -> ([u8], [u8]) fails Error {
  claim if succeeds { has_passed_line(old @rest, @rest, result.0, result.1) }

  statement_on(@next_line())
}

// Returns a line's keyword, and the rest of it.
fn statement_on(line: [u8]) -> ([u8], [u8]) {
  claim result.0 == keyword_of(line) and result.1 == arguments_of(line)

  end = line.find_where(byte => byte.is_space()) else line.size
  (line[..end], line[end..].trim())
}

// Where a line stands. `font` is outside the properties and glyphs, and `trailer` is after ENDFONT.
type Place = font | property(is_quoted: Bool) | glyph | trailer

// Refuses a keyword that can't stand in this place. The readers of a font and of a glyph first take
// the lines that they're waiting for, so one of those keywords only gets here the second time.
fn Reader.check_place(self, place: Place, keyword: [u8]) fails Error {
  match place {
    :font => match keyword {
      "FONT" | "CHARS" => @refuse("the font has a second {keyword.utf8_lossy()} line")
      "ENCODING" | "BBX" | "BITMAP" | "ENDCHAR" =>
        @refuse("{keyword.utf8_lossy()} has no STARTCHAR before it")
      else => {}
    }
    :property(is_quoted) => match keyword {
      "ENCODING" if not is_quoted => @refuse("ENCODING has no STARTCHAR before it")
      "CHARS" if not is_quoted => @refuse("CHARS can't be among the properties")
      else => {}
    }
    :glyph => match keyword {
      // The end of one glyph has been lost, along with the start of another.
      "ENCODING" | "DWIDTH" | "BBX" => @refuse("the glyph has a second {keyword.utf8_lossy()}")
      "STARTCHAR" | "ENDCHAR" | "ENDFONT" => @refuse("the glyph has no BITMAP")
      "FONT" | "STARTPROPERTIES" | "CHARS" =>
        @refuse("{keyword.utf8_lossy()} can't be inside a glyph")
      else => {}
    }
    :trailer => match keyword {
      "STARTCHAR" | "ENCODING" | "BBX" | "BITMAP" | "ENDCHAR" =>
        @refuse("a glyph comes after ENDFONT")
      "CHARS" => @refuse("CHARS comes after ENDFONT")
      else => return
    }
  }

  // These are out of place anywhere before ENDFONT.
  match keyword {
    "STARTFONT" => @refuse("a second font starts here")
    "STARTPROPERTIES" => @refuse("the font has a second STARTPROPERTIES")
    "ENDPROPERTIES" => @refuse("ENDPROPERTIES has no STARTPROPERTIES before it")
    else => {}
  }
}

// Reads what follows ENDFONT.
fn Reader.read_trailer(edit self) fails Error {
  claim if succeeds { tally(old @rest) == Tally {} }

  while not @rest.is_empty() {
    invariant has_passed(old @rest, @rest, Tally {})

    keyword = statement_on(@take_line()).0
    @check_place(:trailer, keyword)
  }
}

fn Reader.numbers(self, arguments: [u8]) -> List<Int> fails Error {
  claim if succeeds {
    result.size == arguments.word_list().size
      and every i, word in arguments.word_list() { parsed_int(word) == result[i] }
  }

  arguments.words().map(word => word.to_int() else @refuse("expected whole numbers"))
}

fn Reader.coordinate(self, number: Int) -> Coordinate fails Error {
  Coordinate.of(number) else @refuse("{number} is more than {max_reach} pixels from the origin")
}

// A name with a wildcard in it could open some other font.
fn Reader.font_name(self, name: [u8]) -> Name fails Error {
  if name.has('*') or name.has('?') { @refuse("a font's name can't have * or ?") }
  Name.of(copy name) else @refuse("a font's name needs 1 to 255 bytes")
}

fn Reader.declaration(self, arguments: [u8]) -> Declaration fails Error {
  if arguments.to_int() is some(glyph_count) and glyph_count >= 0 {
    return Declaration { glyph_count, line_number: @line_number }
  }

  @refuse("CHARS needs a whole number from 0 up")
}

// More glyphs than were declared are fine, so that it's easy to add one by hand.
fn check_count(declared: Declaration, glyph_count: Int) fails Error {
  if glyph_count < declared.glyph_count {
    problem = "CHARS says {declared.glyph_count}, but the file has {glyph_count.with_noun("glyph", "glyphs")}"
    fail Error { line_number: declared.line_number, problem }
  }
}

// `depth` is the number of bits in each pixel. Gray pixels would be misread as stripes.
fn Reader.check_depth(self, depth: [u8]) fails Error {
  if depth.to_int() != 1 {
    @refuse("only fonts with one bit for each pixel can be served")
  }
}

fn Reader.read_properties(edit self) -> Properties fails Error {
  claim if succeeds { has_passed(old @rest, @rest, Tally {}) }

  var properties = Properties {}
  unread = @rest.size
  loop {
    (name, value) = @next_statement()
    if unread - @rest.size > max_properties_size { @refuse("the properties take over 1 MiB") }
    if name == "ENDPROPERTIES" { return properties }
    @check_place(:property(is_quoted: value.starts_with("\"")), name)
    if name == "BITS_PER_PIXEL" { @check_depth(value) }
    @add_property(edit properties, Property { name, value: @property_value(value) })
  }
}

fn Reader.add_property(self, edit properties: Properties, take property: Property) fails Error {
  match property.name[..] {
    "FONT_ASCENT" => properties.ascent = @coordinate(@number_in(property))
    "FONT_DESCENT" => properties.descent = @coordinate(@number_in(property))
    "DEFAULT_CHAR" => properties.default_char = u16.of(@number_in(property))
    else => {}
  }

  properties.all.push(property)
}

fn Reader.number_in(self, property: Property) -> Int fails Error {
  :number(number) =
    property.value else @refuse("{property.name.utf8_lossy()} needs a number, without quotes")
  number
}

fn Reader.property_value(self, text: [u8]) -> Value fails Error {
  if text.strip_prefix("\"")?.strip_suffix("\"") is some(quoted) {
    return :string(quoted.replace("\"\"", "\""))
  }

  number = text.to_int() else @refuse("a property needs a quoted string or a whole number")
  :number(i32.of(number) else @refuse("a property's number has to fit in 32 bits"))
}

fn describe(name: Name, given: Properties) -> Description {
  Properties { all, ascent, descent, default_char } = given

  // Clients look here for the name of a font that they opened by a pattern.
  var properties = all.filter(property => property.name != "FONT")
  properties.push(Property { name: concat(["FONT"]), value: :string(name) })
  Description { name, ascent, descent, default_char, properties }
}

// Adds the glyph to `glyphs`, unless it has no code that the protocol can ask for.
fn Reader.read_glyph(edit self, edit glyphs: Map<u16, Glyph>) fails Error {
  // It passes just one ENCODING line, and that's the code that it adds.
  claim if succeeds {
    tally(old @rest).codes.first() is some(own)
      and has_passed(old @rest, @rest, Tally { codes: [own] })
      and every code: u16 { glyphs.has(code) == ((old glyphs).has(code) or code == own) }
  }

  var encoding: Int? = none, advance: Coordinate? = none, rect: Rect? = none, attributes: u16 = 0
  loop {
    invariant has_passed(old @rest, @rest, Tally { codes: as_list(encoding) })

    (keyword, arguments) = @next_statement()
    match keyword {
      "ENCODING" if encoding is none => encoding = @encoding(arguments, glyphs)
      "DWIDTH" if advance is none => advance = @advance(arguments)
      "BBX" if rect is none => rect = @bounding_box(arguments)
      "ATTRIBUTES" => attributes = @attributes(arguments)
      "BITMAP" => break
      else => @check_place(:glyph, keyword)
    }
  }

  code = u16.of(encoding else @refuse("the glyph has no ENCODING"))
  width = advance else @refuse("the glyph has no DWIDTH")
  drawn = @read_picture(rect else @refuse("the glyph has no BBX"))
  if code is some(known) { glyphs[known] = Glyph(drawn, width, attributes) }
}

fn Reader.encoding(self, arguments: [u8], taken: Map<u16, Glyph>) -> Int fails Error {
  claim if succeeds {
    tally_of_line("ENCODING", arguments) == Tally { codes: [result] }
  }

  number = match @numbers(arguments) {
    [code] | [-1, code] => code
    else => @refuse("ENCODING needs a code")
  }

  if number < -1 { @refuse("ENCODING can't have a number below -1") }
  if u16.of(number) is some(code) and taken.has(code) { @refuse("two glyphs have the code {code}") }
  number
}

fn Reader.advance(self, arguments: [u8]) -> Coordinate fails Error {
  [across, 0] = @numbers(arguments) else @refuse("DWIDTH needs a width, and then 0")
  @coordinate(across)
}

// BDF measures upward, to the box's lower left corner.
fn Reader.bounding_box(self, arguments: [u8]) -> Rect fails Error {
  [width, height, x, y] = @numbers(arguments) else @refuse("BBX needs four numbers")
  if not (0 <= width <= 2 * max_reach and 0 <= height <= 2 * max_reach) {
    @refuse("a glyph's width and height have to be from 0 to {2 * max_reach}")
  }

  left = @coordinate(x)
  base = @coordinate(y)
  Rect { left, top: -@coordinate(base + height), right: @coordinate(left + width), bottom: -base }
}

fn Reader.attributes(self, arguments: [u8]) -> u16 fails Error {
  if arguments.size == 4 and codec.from_hex(arguments)?.be16(0) is some(bits) { return bits }
  @refuse("ATTRIBUTES needs four hex digits")
}

// Reads the rows that follow BITMAP, and the ENDCHAR after them.
fn Reader.read_picture(edit self, rect: Rect) -> Picture fails Error {
  claim if succeeds { has_passed(old @rest, @rest, Tally {}) }

  var rows = List<u8>(), count = 0
  loop {
    line = @next_line()
    if line == "ENDCHAR" { break }
    row = codec.from_hex(line) else @refuse("expected ENDCHAR, or pairs of hex digits")
    if row.size < rect.row_size() { @refuse("the row is narrower than BBX says") }
    if @first_cut_line is none and has_ink_beyond(row, rect.width()) {
      @first_cut_line = @line_number
    }

    rows.extend(row[..rect.row_size()])
    count += 1
  }

  // The rows of a glyph with no width may be blank lines.
  if count != rect.height() and rect.width() > 0 {
    @refuse("BBX says {rect.height()} rows, but there are {count}")
  }

  Picture { rect, rows }
}

// Whether a row has ink to the right of its first `width` pixels.
fn has_ink_beyond(row: [u8], width: Span) -> Bool {
  edge = row.get(width / 8) else return false
  (edge & (0xff >> (width % 8))) != 0 or row[width / 8 + 1..].any(byte => byte != 0)
}
