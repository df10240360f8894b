// Numbers and packets in a client's byte order. All that the server sends is built by a Writer.
import cursor { ByteOrder }

pub type Writer { pub readonly order: ByteOrder, pub readonly bytes: List<u8> = [] }

pub fn Writer.new(order: ByteOrder) -> Writer { Writer { order } }

// How a client reads numbers. These are written apart from the code that they check.
pub spec fn has_u16(bytes: [u8], at: Int, order: ByteOrder, number: Int) -> Bool {
  0 <= at <= bytes.size - 2
    and number == match order {
      :big => 256 * bytes[at] + bytes[at + 1]
      :little => bytes[at] + 256 * bytes[at + 1]
    }
}

pub spec fn has_i16(bytes: [u8], at: Int, order: ByteOrder, number: Int) -> Bool {
  has_u16(bytes, at, order, if number < 0 { number + 0x1_0000 } else { number })
}

pub spec fn has_u32(bytes: [u8], at: Int, order: ByteOrder, number: Int) -> Bool {
  (high_at, low_at) = if order is :big { (at, at + 2) } else { (at + 2, at) }
  has_u16(bytes, high_at, order, number / 0x1_0000)
    and has_u16(bytes, low_at, order, number % 0x1_0000)
}

// The number that a client finds at a place, for when it has to work something out from it.
pub spec fn u16_at(bytes: [u8], at: Int, order: ByteOrder) -> Int {
  (first, second) = (Int(bytes.get(at) else 0), Int(bytes.get(at + 1) else 0))
  if order is :big { 256 * first + second } else { first + 256 * second }
}

pub spec fn i16_at(bytes: [u8], at: Int, order: ByteOrder) -> Int {
  (u16_at(bytes, at, order) + 0x8000) % 0x1_0000 - 0x8000
}

pub spec fn u32_at(bytes: [u8], at: Int, order: ByteOrder) -> Int {
  (first, second) = (u16_at(bytes, at, order), u16_at(bytes, at + 2, order))
  if order is :big { 0x1_0000 * first + second } else { first + 0x1_0000 * second }
}

// A character's row comes first in either order.
pub spec fn has_code(bytes: [u8], at: Int, code: Int) -> Bool { has_u16(bytes, at, :big, code) }

// Whether `bytes` is one whole packet for `to`, which is exactly as long as it says.
pub spec fn is_packet(bytes: [u8], to: Envelope, kind: Int) -> Bool {
  bytes.size % 4 == 0
    and has_u32(bytes, 4, to.order, bytes.size / 4)
    and has_u16(bytes, 2, to.order, to.sequence)
    and bytes[0] == kind
}

pub spec fn is_reply(bytes: [u8], to: Envelope) -> Bool { is_packet(bytes, to, 0) }

pub spec fn is_error(bytes: [u8], to: Envelope) -> Bool { is_packet(bytes, to, 1) }

pub spec fn is_event(bytes: [u8], to: Envelope) -> Bool { is_packet(bytes, to, 2) }

// Whether a client that cuts `bytes` up by the lengths in it gets whole packets of this kind for
// `to`, with nothing left over.
pub spec fn are_packets(bytes: [u8], to: Envelope, kind: Int) -> Bool {
  if bytes.is_empty() { return true }
  size = 4 * u32_at(bytes, 4, to.order)
  8 <= size <= bytes.size
    and is_packet(bytes[..size], to, kind)
    and are_packets(bytes[size..], to, kind)
}

pub proof fn one_more_packet(earlier: [u8], packet: [u8], to: Envelope, kind: Int) {
  require are_packets(earlier, to, kind), is_packet(packet, to, kind)
  claim are_packets(earlier + packet, to, kind)

  if not earlier.is_empty() {
    one_more_packet(earlier[4 * u32_at(earlier, 4, to.order)..], packet, to, kind)
  }
}

// Whether this is `before` with `size` more bytes.
pub spec fn Writer.extends(self, before: Writer, size: Int) -> Bool {
  @order == before.order
    and @bytes.size == before.bytes.size + size
    and before.bytes.is_prefix_of(@bytes)
}

pub fn Writer.put8(edit self, number: u8) { @bytes.push(number) }

pub fn Writer.put16(edit self, number: u16) {
  claim @extends(old self, 2) and has_u16(@bytes, old @bytes.size, @order, number)

  match @order {
    :big => @bytes.put_be16(number)
    :little => @bytes.put_le16(number)
  }
}

pub fn Writer.put_signed16(edit self, number: i16) {
  claim @extends(old self, 2) and has_i16(@bytes, old @bytes.size, @order, number)

  @put16(u16.wrap(number))
}

pub fn Writer.put32(edit self, number: u32) {
  claim @extends(old self, 4) and has_u32(@bytes, old @bytes.size, @order, number)

  match @order {
    :big => @bytes.put_be32(number)
    :little => @bytes.put_le32(number)
  }
}

// A character's code is a pair of bytes and not a number, so its row comes first in either order.
pub fn Writer.put_code(edit self, code: u16) { @bytes.put_be16(code) }

pub fn Writer.put_bytes(edit self, bytes: [u8]) { @bytes.extend(bytes) }

// The protocol counts lengths in words of four bytes, and pads to a whole word.
pub const word_size = 4

pub fn padding_after(size: Size) -> Size { size.round_up(word_size) - size }

pub fn Writer.pad(edit self) { @bytes.grow_by(padding_after(@bytes.size), 0) }

pub table PacketKind | code: u8 {
  reply              | 0
  error              | 1
  event              | 2
}

// Whom a packet is for, and the number of the request that it follows.
pub data Envelope { order: ByteOrder, sequence: u16 }

const header_size = 8

// Puts the header that every packet has in front of `body`, and pads it. If `following` isn't 0,
// the caller goes on to send that many more bytes, and their padding.
pub fn Envelope.packet(
  self,
  kind: PacketKind,
  detail: u8,
  body: [u8],
  following: u32 = 0,
) -> List<u8> {
  claim result.size % 4 == 0 and 0 <= result.size - 8 - body.size < 4
  claim has_u16(result, 2, @order, @sequence)
  claim result[0] == kind.code and result[1] == detail
  claim has_u32(result, 4, @order, (result.size + following + 3) / 4)
  claim every i in 0..body.size { result[8 + i] == body[i] }

  var out = Writer(@order)
  out.put8(kind.code)
  out.put8(detail)
  out.put16(@sequence)
  out.put32(u32((header_size + body.size).ceil_div(word_size) + Int(following).ceil_div(word_size)))
  out.put_bytes(body)
  out.pad()
  out.bytes
}
