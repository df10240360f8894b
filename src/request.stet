// Parses what a client sends.
import cursor { ByteOrder, Cursor }
import ./bitmap { Format, is_format_word }
import ./pattern { Pattern }
import ./wire { has_code, has_u16, has_u32, u16_at, u32_at, word_size }

pub const greeting_size = 8

// The start of a connection. `auth_size` bytes of credentials follow it.
pub data Greeting { order: ByteOrder, auth_size: Size }

// Returns none if the client is speaking some other protocol. Its version is ignored, since the
// server states its own and the client decides whether to go on.
pub fn parse_greeting(bytes: [u8]) -> Greeting? {
  claim (result is not none) == (bytes.size >= 8 and bytes[0] is 'B' | 'l')
  claim if result is some(greeting) {
    declares(bytes, greeting.order) and greeting.auth_size == 4 * u16_at(bytes, 6, greeting.order)
  }

  order: ByteOrder = match try bytes.first() {
    'B' => :big
    'l' => :little
    else => return none
  }

  Greeting { order, auth_size: word_size * Int(try number_at(bytes, 6, order)) }
}

// Whether a client whose input starts with `bytes` has asked for this byte order.
pub spec fn declares(bytes: [u8], order: ByteOrder) -> Bool {
  bytes.first() is some(first) and first == if order is :big { 0x42 } else { 0x6c }
}

pub const header_size = 4

// The start of a request. `words` is its whole length, and `detail` depends on the opcode.
pub data Header { opcode: u8, detail: u8, words: u16 }

pub fn parse_header(bytes: [u8], order: ByteOrder) -> Header {
  require bytes.size == header_size
  claim result.opcode == bytes[0] and result.detail == bytes[1]
  claim has_u16(bytes, 2, order, result.words)

  words = number_at(bytes, 2, order) else panic("a header has four bytes")
  Header { opcode: bytes[0], detail: bytes[1], words }
}

fn number_at(bytes: [u8], at: Int, order: ByteOrder) -> u16? {
  match order {
    :big => bytes.be16(at)
    :little => bytes.le16(at)
  }
}

pub data Search { pattern: Pattern, max_names: u32 }

// The characters that a query names, either one by one or as the ends of ranges.
pub type Selection = list(List<u16>) | ranges(ends: List<u16>)

// Pixels to the inch, and a size in tenths of a point.
pub data Resolution { x: u16, y: u16, point_size: u16 }

pub type Request =
  | no_op
  | list_extensions
  | query_extension
  | list_catalogues(Search)
  | set_catalogues(names: List<List<u8>>)
  | get_catalogues
  | set_event_mask(extension: u8, mask: u32)
  | get_event_mask(extension: u8)
  | create_context(id: u32)
  | free_context(id: u32)
  | set_context(id: u32)
  | set_resolutions(List<Resolution>)
  | get_resolutions
  | list_fonts(Search)
  | list_fonts_with_info(Search)
  | open_font(id: u32, name: List<u8>)
  | query_info(id: u32)
  | query_extents(id: u32, Selection)
  | query_bitmaps(id: u32, Format, Selection)
  | close_font(id: u32)

pub spec fn Request.has_reply(self) -> Bool {
  self is not :no_op
    | :set_catalogues(_)
    | :set_event_mask(_, _)
    | :free_context(_)
    | :set_context(_)
    | :set_resolutions(_)
    | :close_font(_)
}

// The protocol's errors. Each holds the value that was wrong, if the client is told it.
pub type Refusal =
  | unknown_request
  | bad_format(word: u32)
  | font_not_open(id: u32)
  | bad_range(first: u16, last: u16)
  | bad_event_mask(mask: u32)
  | no_such_context(id: u32)
  | bad_id_choice(id: u32)
  | no_such_name
  | bad_resolution(Resolution)
  | too_large
  | bad_length(words: u16)

// Fails unless `body` holds exactly the request's fields and their padding.
pub fn parse(header: Header, body: [u8], order: ByteOrder) -> Request fails Refusal {
  claim if succeeds { result.is_written_in(header, body, order) }

  // No query that's well formed is refused.
  claim if header.opcode == 16 { succeeds == (4 <= body.size < 8) }
  claim if header.opcode is 17 | 18 { succeeds == ends_with_selection(header, body, 4, order) }
  claim if header.opcode is 19 | 20 {
    succeeds
      == (is_format_word(u32_at(body, 4, order)) and ends_with_selection(header, body, 8, order))
  }

  var fields = cursor.new(body)
  request = read_fields(header, edit fields, order) catch cursor.Error(_) {
    fail Refusal.bad_length(header.words)
  }

  if fields.remaining() >= word_size { fail Refusal.bad_length(header.words) }
  request
}

// How a client writes the requests about a font, apart from the name that it opens one by.
pub spec fn Request.is_written_in(self, header: Header, body: [u8], order: ByteOrder) -> Bool {
  match self {
    :open_font(id, _) => header.opcode == 15 and has_u32(body, 0, order, id)
    :query_info(id) => header.opcode == 16 and has_u32(body, 0, order, id)
    :query_extents(id, chosen) => header.opcode is 17 | 18
      and has_u32(body, 0, order, id)
      and has_selection(header, body, 4, order, chosen)
    :query_bitmaps(id, format, chosen) => header.opcode is 19 | 20
      and has_u32(body, 0, order, id)
      and format.is_named_by(u32_at(body, 4, order))
      and has_selection(header, body, 8, order, chosen)
    :close_font(id) => header.opcode == 21 and has_u32(body, 0, order, id)
    else => header.opcode < 15
  }
}

spec fn code_size(header: Header) -> Int {
  if header.opcode is 18 | 20 { 2 } else { 1 }
}

spec fn has_selection(
  header: Header,
  body: [u8],
  at: Int,
  order: ByteOrder,
  chosen: Selection,
) -> Bool {
  codes = match chosen {
    :list(listed) | :ranges(listed) => listed
  }

  (chosen is :list(_)) == (header.detail == 0)
    and has_u32(body, at, order, codes.size)
    and every i, code in codes {
      if code_size(header) == 2 {
        has_code(body, at + 4 + 2 * i, code)
      } else {
        body.get(at + 4 + i) is some(byte) and byte == code
      }
    }
}

// Whether the body has, from `at`, just a count, that many codes and their padding.
spec fn ends_with_selection(header: Header, body: [u8], at: Int, order: ByteOrder) -> Bool {
  0 <= body.size - (at + 4 + u32_at(body, at, order) * code_size(header)) < 4
}

fn read_fields(header: Header, edit fields: Cursor, order: ByteOrder) -> Request {
  match header.opcode {
    0 => :no_op
    1 => :list_extensions
    2 => {
      _ = fields.bytes(header.detail)
      :query_extension
    }
    3 => :list_catalogues(read_search(edit fields, order))
    4 => :set_catalogues(List.filled_by(header.detail, _ => read_name(edit fields)))
    5 => :get_catalogues
    6 => :set_event_mask(header.detail, fields.u32(order))
    7 => :get_event_mask(header.detail)
    8 => {
      id = fields.u32(order)
      _ = fields.bytes(fields.remaining())  // The credentials, which aren't needed
      :create_context(id)
    }
    9 => :free_context(fields.u32(order))
    10 => :set_context(fields.u32(order))
    11 => :set_resolutions(List.filled_by(header.detail, _ => read_resolution(edit fields, order)))
    12 => :get_resolutions
    13 => :list_fonts(read_search(edit fields, order))
    14 => :list_fonts_with_info(read_search(edit fields, order))
    15 => read_open_font(edit fields, order)
    16 => :query_info(fields.u32(order))
    17 | 18 => {
      id = fields.u32(order)
      :query_extents(id, read_selection(header, edit fields, order, is_wide: header.opcode == 18))
    }
    19 | 20 => {
      id = fields.u32(order)
      word = fields.u32(order)
      chosen = read_selection(header, edit fields, order, is_wide: header.opcode == 20)
      :query_bitmaps(id, bitmap.parse_format(word) else fail Refusal.bad_format(word), chosen)
    }
    21 => :close_font(fields.u32(order))
    else => fail Refusal.unknown_request
  }
}

fn read_resolution(edit fields: Cursor, order: ByteOrder) -> Resolution {
  x = fields.u16(order)
  y = fields.u16(order)
  resolution = Resolution { x, y, point_size: fields.u16(order) }
  if x == 0 or y == 0 or resolution.point_size == 0 { fail Refusal.bad_resolution(resolution) }
  resolution
}

fn read_search(edit fields: Cursor, order: ByteOrder) -> Search {
  max_names = fields.u32(order)
  size = fields.u16(order)
  _ = fields.bytes(2)
  Search { pattern: Pattern(fields.bytes(size)), max_names }
}

// The hint is only checked, since bitmaps are laid out when they're asked for.
fn read_open_font(edit fields: Cursor, order: ByteOrder) -> Request {
  id = fields.u32(order)
  mask = fields.u32(order)
  hint = fields.u32(order)
  name = read_name(edit fields)
  if not bitmap.is_valid_hint(hint, mask) { fail Refusal.bad_format(hint) }
  :open_font(id, name)
}

fn read_name(edit fields: Cursor) -> List<u8> {
  size = fields.u8()
  fields.bytes(size)
}

// A wide code is a row and then a column, in either byte order.
fn read_selection(
  header: Header,
  edit fields: Cursor,
  order: ByteOrder,
  is_wide: Bool,
) -> Selection {
  spec start = old fields.rest
  spec size = 4 + u32_at(start, 0, order) * code_size(header)
  proved require is_wide == (code_size(header) == 2)
  claim succeeds == (size <= start.size)
  claim if succeeds {
    has_selection(header, start, 0, order, result) and fields.rest == start[size..]
  }

  count = Int(fields.u32(order))
  var codes = List<u16>()
  for done in 0..count {
    invariant codes.size == done and 4 + done * code_size(header) <= start.size

    codes.push(if is_wide { fields.be16() } else { u16(fields.u8()) })
  }

  if header.detail == 0 { :list(codes) } else { :ranges(codes) }
}
