// Lays out what the server sends.
import cursor { ByteOrder }
import ./bitmap { Framing }
import ./font { Font, Metrics, Name, Property }
import ./images { Images }
import ./news { Change }
import ./request { Refusal, Resolution }
import ./wire {
  Envelope, Writer, has_code, has_i16, has_u16, has_u32, i16_at, is_error, is_event, is_reply,
  u32_at, word_size,
}

const vendor = "Bitmap Font Proofing Server"
const release = 1

// Accepts a new connection.
pub fn welcome(order: ByteOrder) -> List<u8> {
  // Success and version 2.0, with no alternates or authorization. The length counts from itself.
  claim has_u16(result, 0, order, 0) and has_u16(result, 2, order, 2)
  claim every at in [4, 6, 8, 10] { has_u16(result, at, order, 0) }
  claim result.size % 4 == 0 and has_u32(result, 12, order, (result.size - 12) / 4)
  claim has_u16(result, 16, order, 0xffff) and has_u32(result, 20, order, release)
  claim has_u16(result, 18, order, vendor.size) and appears_at(result, vendor, 24)

  var out = Writer(order)
  out.put16(0)           // Success
  out.put16(2)           // The major version
  out.put16(0)           // The minor version
  out.put_bytes([0; 6])  // No alternate servers, and no authorization
  out.put32(u32(3 + vendor.size.ceil_div(word_size)))
  out.put16(u16.max_value())  // A request may have as many words as its header can count.
  out.put16(u16(vendor.size))
  out.put32(release)
  out.put_bytes(vendor)
  out.pad()
  out.bytes
}

table error_code(refusal: Refusal) -> u8 {
  :unknown_request    => 0
  :bad_format(_)      => 1
  :font_not_open(_)   => 2
  :bad_range(_, _)    => 3
  :bad_event_mask(_)  => 4
  :no_such_context(_) => 5
  :bad_id_choice(_)   => 6
  :no_such_name       => 7
  :bad_resolution(_)  => 8
  :too_large          => 9
  :bad_length(_)      => 10
}

pub fn error(to: Envelope, refusal: Refusal, opcode: u8, timestamp: u32) -> List<u8> {
  claim is_error(result, to) and result.size >= 16 and result[1] == error_code(refusal)
  claim has_u32(result, 8, to.order, timestamp) and result[12] == opcode
  claim match refusal {
    :unknown_request | :no_such_name | :too_large => result.size == 16
    :bad_format(value)
      | :font_not_open(value)
      | :bad_event_mask(value)
      | :no_such_context(value)
      | :bad_id_choice(value) => has_u32(result, 16, to.order, value)
    :bad_resolution(resolution) => has_resolution(result, 14, to.order, resolution)
    :bad_range(first, last) => has_code(result, 16, first) and has_code(result, 18, last)
    :bad_length(words) => has_u32(result, 16, to.order, words)
  }

  var body = Writer(to.order)
  body.put32(timestamp)
  body.put8(opcode)
  body.put8(0)                                         // Only an extension has a minor opcode.
  if refusal is not :bad_resolution(_) { body.pad() }  // That one starts where the padding would.
  match refusal {
    :unknown_request | :no_such_name | :too_large => {}
    :bad_format(value)
      | :font_not_open(value)
      | :bad_event_mask(value)
      | :no_such_context(value)
      | :bad_id_choice(value) => body.put32(value)
    :bad_resolution(resolution) => put_resolution(edit body, resolution)
    :bad_range(first, last) => {
      body.put_code(first)
      body.put_code(last)
    }
    :bad_length(words) => body.put32(words)
  }

  to.packet(:error, error_code(refusal), body.bytes)
}

pub fn keep_alive(to: Envelope, timestamp: u32) -> List<u8> {
  claim is_event(result, to) and result[1] == 0 and has_u32(result, 8, to.order, timestamp)

  var body = Writer(to.order)
  body.put32(timestamp)
  to.packet(:event, 0, body.bytes)
}

// What a client can ask to be told about, with its bit in the event mask and its event's code.
pub table Topic | mask: u32 | code: u8 {
  catalogues    | 1         | 1
  fonts         | 2         | 2
}

// A CatalogueChangeNotify or a FontChangeNotify.
pub fn changed(to: Envelope, topic: Topic, change: Change, timestamp: u32) -> List<u8> {
  claim is_event(result, to) and has_u32(result, 8, to.order, timestamp)
  claim result[1] == if topic is :fonts { 2 } else { 1 }
  claim result.size == 16 and (result[12] != 0, result[13] != 0) == (change.added, change.removed)

  var body = Writer(to.order)
  body.put32(timestamp)
  body.put8(if change.added { 1 } else { 0 })
  body.put8(if change.removed { 1 } else { 0 })
  to.packet(:event, topic.code, body.bytes)
}

pub fn event_mask(to: Envelope, mask: u32) -> List<u8> {
  claim is_reply(result, to) and has_u32(result, 8, to.order, mask)

  var body = Writer(to.order)
  body.put32(mask)
  to.packet(:reply, 0, body.bytes)
}

pub fn no_extensions(to: Envelope) -> List<u8> {
  claim is_reply(result, to) and result.size == 8 and result[1] == 0

  to.packet(:reply, 0, [])
}

pub fn extension_absent(to: Envelope) -> List<u8> {
  claim is_reply(result, to) and result.size == 20 and result[1] == 0
  claim every at in 8..20 { result[at] == 0 }

  to.packet(:reply, 0, [0; 12])
}

pub fn names(to: Envelope, found: [Name]) -> List<u8> {
  claim is_reply(result, to)
  claim has_u32(result, 8, to.order, 0) and has_u32(result, 12, to.order, found.size)
  claim every i, name in found { has_name(result, 16 + size_of_names(found[..i]), name) }

  var body = Writer(to.order)
  body.put32(0)  // No more replies follow.
  body.put32(u32(found.size))
  for done, name in found {
    invariant body.order == to.order and body.bytes.size == 8 + size_of_names(found[..done])
    invariant every i in 0..done {
      has_name(body.bytes, 8 + size_of_names(found[..i]), found[i])
    }

    put_name(edit body, name)
  }

  to.packet(:reply, 0, body.bytes)
}

pub fn catalogues_in_use(to: Envelope, chosen: [Name]) -> List<u8> {
  claim is_reply(result, to) and result[1] == chosen.size
  claim every i, name in chosen { has_name(result, 8 + size_of_names(chosen[..i]), name) }

  var body = Writer(to.order)
  for done, name in chosen {
    invariant body.order == to.order and body.bytes.size == size_of_names(chosen[..done])
    invariant every i in 0..done { has_name(body.bytes, size_of_names(chosen[..i]), chosen[i]) }

    put_name(edit body, name)
  }

  to.packet(:reply, u8(chosen.size), body.bytes)
}

fn put_name(edit out: Writer, name: Name) {
  claim out.extends(old out, 1 + name.size) and has_name(out.bytes, old out.bytes.size, name)

  out.put8(u8(name.size))
  out.put_bytes(name)
}

// How a client reads a STRNAME.
spec fn has_name(bytes: [u8], at: Int, name: [u8]) -> Bool {
  0 <= at < bytes.size and bytes[at] == name.size and appears_at(bytes, name, at + 1)
}

spec fn size_of_names(all: [Name]) -> Int { all.sum(name => 1 + name.size) }

// Reports success, with no authorization protocol chosen.
pub fn context_created(to: Envelope) -> List<u8> {
  claim is_reply(result, to) and result[1] == 0 and has_u16(result, 8, to.order, 0)

  to.packet(:reply, 0, [0; 4])
}

pub fn resolutions(to: Envelope, all: [Resolution]) -> List<u8> {
  claim is_reply(result, to) and result[1] == all.size
  claim every i, resolution in all { has_resolution(result, 8 + 6 * i, to.order, resolution) }

  var body = Writer(to.order)
  for done, resolution in all {
    invariant body.order == to.order and body.bytes.size == 6 * done
    invariant every i in 0..done { has_resolution(body.bytes, 6 * i, to.order, all[i]) }

    put_resolution(edit body, resolution)
  }

  to.packet(:reply, u8(all.size), body.bytes)
}

fn put_resolution(edit out: Writer, resolution: Resolution) {
  claim out.extends(old out, 6)
  claim has_resolution(out.bytes, old out.bytes.size, out.order, resolution)

  out.put16(resolution.x)
  out.put16(resolution.y)
  out.put16(resolution.point_size)
}

// How a client reads a RESOLUTION.
spec fn has_resolution(bytes: [u8], at: Int, order: ByteOrder, resolution: Resolution) -> Bool {
  has_u16(bytes, at, order, resolution.x)
    and has_u16(bytes, at + 2, order, resolution.y)
    and has_u16(bytes, at + 4, order, resolution.point_size)
}

// Says that the font has no other id, and that the client may share it among its own users.
pub fn font_opened(to: Envelope) -> List<u8> {
  claim is_reply(result, to) and result.size == 16 and result[1] == 0
  claim has_u32(result, 8, to.order, 0) and result[12] == 1

  to.packet(:reply, 0, [0, 0, 0, 0, 1])
}

pub fn font_info(to: Envelope, font: Font) -> List<u8> {
  claim is_reply(result, to) and has_font_info(result, 8, to.order, font)

  var body = Writer(to.order)
  put_font_info(edit body, font)
  to.packet(:reply, 0, body.bytes)
}

// One of a series of replies, which `end_of_listing` ends. `following` counts that one too.
pub fn listed_font(to: Envelope, font: Font, following: Size) -> List<u8> {
  spec name = font.description.name
  claim is_reply(result, to) and has_u32(result, 8, to.order, following)
  claim has_font_info(result, 12, to.order, font)
  claim result[1] == name.size and appears_at(result, name, 12 + size_of_info(font))

  var body = Writer(to.order)
  body.put32(u32(following))
  put_font_info(edit body, font)
  body.put_bytes(font.description.name)
  to.packet(:reply, u8(font.description.name.size), body.bytes)
}

pub fn end_of_listing(to: Envelope) -> List<u8> {
  claim is_reply(result, to) and result.size == 8 and result[1] == 0

  to.packet(:reply, 0, [])
}

const no_default_char: u16 = 0xffff

fn put_font_info(edit out: Writer, font: Font) {
  claim out.extends(old out, size_of_info(font))
  claim has_font_info(out.bytes, old out.bytes.size, out.order, font)

  var flags: u32 = 0
  if font.has_every_code() { flags |= 1 }
  if font.has_ink_inside() { flags |= 2 }
  if font.may_overlap { flags |= 4 }
  out.put32(flags)
  out.put_code(font.codes.first)
  out.put_code(font.codes.last)
  out.put_bytes([0, 0])  // Text is drawn from left to right.
  out.put_code(font.description.default_char else no_default_char)
  put_metrics(edit out, font.min_bounds)
  put_metrics(edit out, font.max_bounds)
  out.put_signed16(i16(font.ascent()))
  out.put_signed16(i16(font.descent()))
  put_properties(edit out, font.description.properties)
}

// How a client reads an XFONTINFO.
pub spec fn has_font_info(bytes: [u8], at: Int, order: ByteOrder, font: Font) -> Bool {
  has_measurements(bytes, at, order, font)
    and has_properties(bytes, at + 40, order, font.description.properties)
}

spec fn has_measurements(bytes: [u8], at: Int, order: ByteOrder, font: Font) -> Bool {
  flags = (if font.has_every_code() { 1 } else { 0 })
    + (if font.has_ink_inside() { 2 } else { 0 })
    + (if font.may_overlap { 4 } else { 0 })
  has_u32(bytes, at, order, flags)
    and has_code(bytes, at + 4, font.codes.first)
    and has_code(bytes, at + 6, font.codes.last)
    and bytes.get(at + 8) == 0
    and has_code(bytes, at + 10, font.description.default_char else 0xffff)
    and has_metrics(bytes, at + 12, order, font.min_bounds)
    and has_metrics(bytes, at + 24, order, font.max_bounds)
    and has_i16(bytes, at + 36, order, font.ascent())
    and has_i16(bytes, at + 38, order, font.descent())
}

spec fn size_of_info(font: Font) -> Int { 40 + size_of_properties(font.description.properties) }

fn put_metrics(edit out: Writer, metrics: Metrics) {
  claim out.extends(old out, 12) and has_metrics(out.bytes, old out.bytes.size, out.order, metrics)

  out.put_signed16(i16(metrics.left))
  out.put_signed16(i16(metrics.right))
  out.put_signed16(i16(metrics.advance))
  out.put_signed16(i16(metrics.ascent))
  out.put_signed16(i16(metrics.descent))
  out.put16(metrics.attributes)
}

// Writes a table whose entries point into the strings that follow it.
fn put_properties(edit out: Writer, properties: [Property]) {
  claim out.extends(old out, size_of_properties(properties))
  claim has_properties(out.bytes, old out.bytes.size, out.order, properties)

  var entries = Writer(out.order), strings = Writer(out.order)
  for done, property in properties {
    invariant entries.order == out.order and entries.bytes.size == 20 * done
    invariant strings.bytes.size == size_of_strings(properties[..done])
    invariant every i in 0..done {
      has_entry(entries.bytes, 20 * i, out.order, size_of_strings(properties[..i]), properties[i])
    }

    invariant every i in 0..done {
      has_strings(strings.bytes, size_of_strings(properties[..i]), properties[i])
    }

    put_string(edit entries, edit strings, property.name)
    match property.value {
      :string(text) => {
        put_string(edit entries, edit strings, text)
        entries.put8(0)  // A string
      }
      :number(number) => {
        entries.put32(u32.wrap(number))
        entries.put32(0)
        entries.put8(2)  // A signed number
      }
    }

    entries.pad()
  }

  strings.pad()  // Then it makes no difference whether a client expects padding after them.
  out.put32(u32(properties.size))
  out.put32(u32(strings.bytes.size))
  out.put_bytes(entries.bytes)
  out.put_bytes(strings.bytes)
}

fn put_string(edit entries: Writer, edit strings: Writer, text: [u8]) {
  claim entries.extends(old entries, 8) and strings.extends(old strings, text.size)
  claim has_place(
    entries.bytes,
    old entries.bytes.size,
    entries.order,
    old strings.bytes.size,
    text.size,
  )
  claim appears_at(strings.bytes, text, old strings.bytes.size)

  put_place(edit entries, strings.bytes.size, text.size)
  strings.put_bytes(text)
}

// How a client reads a PROPINFO.
spec fn has_properties(bytes: [u8], at: Int, order: ByteOrder, all: [Property]) -> Bool {
  strings_at = at + 8 + 20 * all.size
  has_u32(bytes, at, order, all.size)
    and has_u32(bytes, at + 4, order, (size_of_strings(all) + 3) / 4 * 4)
    and at + size_of_properties(all) <= bytes.size
    and every i, property in all {
      position = size_of_strings(all[..i])
      has_entry(bytes, at + 8 + 20 * i, order, position, property)
        and has_strings(bytes, strings_at + position, property)
    }
}

// How a client reads a PROPOFFSET, whose strings start at `position`.
spec fn has_entry(
  bytes: [u8],
  at: Int,
  order: ByteOrder,
  position: Int,
  property: Property,
) -> Bool {
  has_place(bytes, at, order, position, property.name.size) and match property.value {
    :string(text) => has_place(bytes, at + 8, order, position + property.name.size, text.size)
      and bytes.get(at + 16) == 0
    :number(number) => has_place(
      bytes,
      at + 8,
      order,
      if number < 0 { number + (1 << 32) } else { number },
      0,
    ) and bytes.get(at + 16) == 2
  }
}

spec fn has_strings(bytes: [u8], at: Int, property: Property) -> Bool {
  appears_at(bytes, property.name, at)
    and appears_at(bytes, text_of(property), at + property.name.size)
}

spec fn text_of(property: Property) -> [u8] {
  if property.value is :string(text) { text } else { [] }
}

spec fn size_of_strings(all: [Property]) -> Int {
  all.sum(property => property.name.size + text_of(property).size)
}

spec fn size_of_properties(all: [Property]) -> Int {
  8 + 20 * all.size + (size_of_strings(all) + 3) / 4 * 4
}

pub fn extents(to: Envelope, font: Font, codes: [u16]) -> List<u8> {
  claim is_reply(result, to) and has_extents(result, to.order, font, codes)

  var body = Writer(to.order)
  body.put32(u32(codes.size))
  for done, code in codes {
    invariant body.order == to.order and body.bytes.size == 4 + 12 * done
    invariant every i in 0..done {
      has_metrics(body.bytes, 4 + 12 * i, to.order, font.metrics_at(codes[i]))
    }

    put_metrics(edit body, font.metrics_at(code))
  }

  to.packet(:reply, 0, body.bytes)
}

// The nth entry is that of the nth code, and it's all zeros if the font lacks that character.
pub spec fn has_extents(bytes: [u8], order: ByteOrder, font: Font, codes: [u16]) -> Bool {
  bytes.size == 12 + 12 * codes.size
    and has_u32(bytes, 8, order, codes.size)
    and every i, code in codes {
      has_metrics(bytes, 12 + 12 * i, order, font.metrics_at(code))
    }
}

// How a client reads an XCHARINFO.
pub spec fn has_metrics(bytes: [u8], at: Int, order: ByteOrder, metrics: Metrics) -> Bool {
  has_i16(bytes, at, order, metrics.left)
    and has_i16(bytes, at + 2, order, metrics.right)
    and has_i16(bytes, at + 4, order, metrics.advance)
    and has_i16(bytes, at + 6, order, metrics.ascent)
    and has_i16(bytes, at + 8, order, metrics.descent)
    and has_u16(bytes, at + 10, order, metrics.attributes)
}

// A bitmap doesn't say where its edges are. A client works them out from a glyph's XCHARINFO, which
// is at the start of `entry`, and from its font's XFONTINFO. It gets the frame that's drawn.
pub proof fn client_finds_the_frame(
  entry: [u8],
  info: [u8],
  order: ByteOrder,
  font: Font,
  code: u16,
  framing: Framing,
) {
  require font.glyphs.has(code)
  require has_metrics(entry, 0, order, font.metrics_at(code)), has_font_info(info, 0, order, font)

  spec frame = font.frame(font.glyphs[code], framing)
  spec least_left = i16_at(info, 12, order)
  spec widest = max(i16_at(info, 26, order), i16_at(info, 28, order))   // right bearing or width
  spec highest = max(i16_at(info, 30, order), i16_at(info, 36, order))  // a glyph's or the font's
  spec deepest = max(i16_at(info, 32, order), i16_at(info, 38, order))
  claim frame.left == if framing is :min { i16_at(entry, 0, order) } else { min(least_left, 0) }
  claim frame.right == if framing is :min { i16_at(entry, 2, order) } else { widest }
  claim -frame.top == if framing is :max { highest } else { i16_at(entry, 6, order) }
  claim frame.bottom == if framing is :max { deepest } else { i16_at(entry, 8, order) }
}

// Starts a reply whose bitmaps have these sizes. They have to follow it with no gaps, and then be
// padded. The protocol allows several shorter replies, but X.Org's client libraries read only one.
pub fn bitmaps_head(to: Envelope, sizes: [Size]) -> List<u8> fails Refusal {
  // The nth entry points just past the bitmaps before it, and has the size of the nth.
  claim succeeds == (sizes.sum() < 1 << 32)
  claim if succeeds {
    result.size == 20 + 8 * sizes.size
      and result[0] == 0
      and has_u16(result, 2, to.order, to.sequence)
      and has_u32(result, 8, to.order, 0)
      and has_u32(result, 4, to.order, (result.size + sizes.sum() + 3) / 4)
      and has_u32(result, 12, to.order, sizes.size)
      and has_u32(result, 16, to.order, sizes.sum())
  }

  claim if succeeds {
    every i, size in sizes {
      has_place(result, 20 + 8 * i, to.order, sizes[..i].sum(), size)
    }
  }

  total = u32.of(sizes.sum()) else fail Refusal.too_large
  var body = Writer(to.order), position = 0
  body.put32(0)  // No more replies follow.
  body.put32(u32(sizes.size))
  body.put32(total)
  for done, size in sizes {
    invariant body.order == to.order and body.bytes.size == 12 + 8 * done
    invariant position == sizes[..done].sum()
    invariant every i in 0..done {
      has_place(body.bytes, 12 + 8 * i, to.order, sizes[..i].sum(), sizes[i])
    }

    put_place(edit body, position, size)
    position += size
  }

  to.packet(:reply, 0, body.bytes, following: total)
}

// Whether `head` starts a reply for `to` that has just the bitmaps of `wanted` to come.
pub spec fn is_head_for(head: [u8], to: Envelope, wanted: Images) -> Bool {
  head.size == 20 + 8 * wanted.codes.size
    and head[0] == 0
    and has_u16(head, 2, to.order, to.sequence)
    and has_u32(head, 4, to.order, (head.size + wanted.total_size() + 3) / 4)
    and has_u32(head, 8, to.order, 0)
    and has_u32(head, 12, to.order, wanted.codes.size)
    and has_u32(head, 16, to.order, wanted.total_size())
    and every i, code in wanted.codes {
      has_place(head, 20 + 8 * i, to.order, wanted.size_of_first(i), wanted.size_of(code))
    }
}

// How a client reads a whole reply of bitmaps. The bytes at its nth offset are the nth code's.
pub spec fn has_bitmaps(bytes: [u8], order: ByteOrder, wanted: Images) -> Bool {
  start = 20 + 8 * wanted.codes.size
  has_u32(bytes, 8, order, 0)
    and has_u32(bytes, 12, order, wanted.codes.size)
    and 0 <= bytes.size - start - u32_at(bytes, 16, order) < 4
    and every i, code in wanted.codes {
      (position, size) = (u32_at(bytes, 20 + 8 * i, order), u32_at(bytes, 24 + 8 * i, order))
      wanted.is_at(bytes, start + position, size, code)
    }
}

pub proof fn offsets_lead_to_bitmaps(bytes: [u8], head: [u8], to: Envelope, wanted: Images) {
  require is_head_for(head, to, wanted), head.is_prefix_of(bytes)
  require wanted.are_in(bytes, head.size, wanted.codes.size)
  require bytes.size == (head.size + wanted.total_size() + 3) / 4 * 4
  claim is_reply(bytes, to) and has_bitmaps(bytes, to.order, wanted)
}

fn put_place(edit out: Writer, position: Int, size: Int) {
  claim out.extends(old out, 8)
    and has_place(out.bytes, old out.bytes.size, out.order, position, size)

  out.put32(u32(position))
  out.put32(u32(size))
}

// How a client reads an OFFSET32.
pub spec fn has_place(bytes: [u8], at: Int, order: ByteOrder, position: Int, size: Int) -> Bool {
  has_u32(bytes, at, order, position) and has_u32(bytes, at + 4, order, size)
}
