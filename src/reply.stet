// Lays out what the server sends.
import cursor { ByteOrder }
import ./font { Name }
import ./request { Refusal }
import ./wire { Envelope, Writer, word_size }

const vendor = "Bitmap Font Proofing Server"
const release = 1

// Accepts a new connection.
pub fn welcome(order: ByteOrder) -> List<u8> {
  var out = Writer(order)
  out.put16(0)           // Success
  out.put16(2)           // The major version
  out.put16(0)           // The minor version
  out.put_bytes([0; 6])  // No alternate servers, and no authorization
  out.put32(u32(3 + vendor.size.ceil_div(word_size)))
  out.put16(u16.max_value())  // A request may have as many words as its header can count.
  out.put16(u16(vendor.size))
  out.put32(release)
  out.put_bytes(vendor)
  out.pad()
  out.bytes
}

table error_code(refusal: Refusal) -> u8 {
  :unknown_request => 0
  :bad_length(_)   => 10
}

pub fn error(to: Envelope, refusal: Refusal, opcode: u8, timestamp: u32) -> List<u8> {
  var body = Writer(to.order)
  body.put32(timestamp)
  body.put8(opcode)
  body.put8(0)  // Only an extension has a minor opcode.
  body.pad()
  match refusal {
    :unknown_request => {}
    :bad_length(words) => body.put32(words)
  }

  to.packet(:error, error_code(refusal), body.bytes)
}

pub fn no_extensions(to: Envelope) -> List<u8> { to.packet(:reply, 0, []) }

pub fn extension_absent(to: Envelope) -> List<u8> { to.packet(:reply, 0, [0; 12]) }

pub fn names(to: Envelope, found: [Name]) -> List<u8> {
  var body = Writer(to.order)
  body.put32(0)  // No more replies follow.
  body.put32(u32(found.size))
  for name in found { put_name(edit body, name) }
  to.packet(:reply, 0, body.bytes)
}

fn put_name(edit out: Writer, name: Name) {
  out.put8(u8(name.size))
  out.put_bytes(name)
}
