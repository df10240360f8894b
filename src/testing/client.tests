// A client for scenes. It's written from the protocol and shares no code with the server, so that a
// slip in one doesn't hide the same slip in the other.
import cursor { ByteOrder }
import server/scenarios { write_bytes }

pub data Client { name: Text, order: ByteOrder }

// Returns the low `size` bytes of `value`, in the client's order.
pub fn Client.number(self, value: Int, size: Size) -> List<u8> {
  little = List.filled_by(size, i => u8.wrap(value >> (8 * i)))
  if @order is :little { little } else { little.reversed() }
}

pub fn Client.shorts(self, values: [Int]) -> List<u8> { values.flat_map(n => @number(n, 2)) }

pub fn Client.longs(self, values: [Int]) -> List<u8> { values.flat_map(n => @number(n, 4)) }

pub fn Client.number_at(self, bytes: [u8], at: Int, size: Size) -> Int {
  var value = 0
  for i in 0..size {
    value = value * 256 + bytes[if @order is :big { at + i } else { at + size - 1 - i }]
  }

  value
}

pub fn Client.greeting(self) -> List<u8> {
  concat([if @order is :big { "B" } else { "l" }, [0], @shorts([2, 0, 0])])
}

// Sends bytes, and returns what arrives within a second.
pub fn Client.send(self, bytes: [u8]) -> List<u8> { write_bytes(@name, bytes, 1s).bytes() }

pub fn connect(name: Str, order: ByteOrder) -> Client {
  client = Client { name, order }
  expect client.send(client.greeting()).starts_with(client.shorts([0, 2, 0]))
  client
}

pub fn Client.request(self, opcode: u8, detail: u8 = 0, body: [u8] = []) -> List<u8> {
  words = 1 + body.size.ceil_div(4)
  var bytes = concat([[opcode, detail], @shorts([words]), body])
  bytes.grow_to(4 * words, 0)
  bytes
}

pub data Packet { kind: u8, detail: u8, sequence: Int, body: List<u8> }

// Sends bytes, and splits what comes back by the lengths that it states, which have to be exact.
pub fn Client.exchange(self, bytes: [u8]) -> List<Packet> {
  received = @send(bytes)
  var packets = List<Packet>(), at = 0
  while at < received.size {
    end = at + 4 * @number_at(received, at + 4, 4)
    expect at + 8 <= end <= received.size
    packets.push(Packet {
      kind: received[at],
      detail: received[at + 1],
      sequence: @number_at(received, at + 2, 2),
      body: received[at + 8..end],
    })

    at = end
  }

  packets
}

// Sends a request that has one reply, and returns that.
pub fn Client.ask(self, request: [u8]) -> Packet {
  packets = @exchange(request)
  expect packets.map(packet => packet.kind) == [0]
  packets[0]
}

// Sends a request that's refused, and returns the error's code and the value that it blames.
pub fn Client.refusal(self, request: [u8]) -> (Int, List<u8>) {
  packets = @exchange(request)
  expect packets.map(packet => packet.kind) == [1]
  expect packets[0].body[4..6] == [request[0], 0]
  (Int(packets[0].detail), packets[0].body[8..])
}

// Builds a ListFonts, or another request of the same form.
pub fn Client.search(self, opcode: u8, pattern: [u8], max_names: Int = 1000) -> List<u8> {
  @request(opcode, 0, concat([@longs([max_names]), @shorts([pattern.size, 0]), pattern]))
}

pub fn Client.names_in(self, reply: Packet) -> List<Text> {
  expect @number_at(reply.body, 0, 4) == 0
  read_names(reply.body[8..], @number_at(reply.body, 4, 4))
}

fn read_names(bytes: [u8], count: Int) -> List<Text> {
  var names = List<Text>(), at = 0
  for _ in 0..count {
    end = at + 1 + bytes[at]
    names.push(Text.from_latin1(bytes[at + 1..end]))
    at = end
  }

  expect bytes.size == at.round_up(4)
  names
}

pub fn Client.list_fonts(self, pattern: [u8], max_names: Int = 1000) -> List<Text> {
  @names_in(@ask(@search(13, pattern, max_names)))
}

pub fn Client.list_catalogues(self, pattern: [u8], max_names: Int = 1000) -> List<Text> {
  @names_in(@ask(@search(3, pattern, max_names)))
}

pub fn Client.choose_request(self, names: [Str]) -> List<u8> {
  @request(4, u8(names.size), names.flat_map(name => concat([[u8(name.size)], name])))
}

// Sets the catalogues, which has to bring no error and no event.
pub fn Client.choose(self, names: [Str]) { expect @exchange(@choose_request(names)) == [] }

pub fn Client.chosen(self) -> List<Text> {
  reply = @ask(@request(5))
  read_names(reply.body, reply.detail)
}

pub fn Client.open_request(self, id: Int, pattern: [u8], mask: Int = 0, hint: Int = 0) -> List<u8> {
  @request(15, 0, concat([@longs([id, mask, hint]), [u8(pattern.size)], pattern]))
}

pub fn Client.open(self, id: Int, pattern: [u8]) {
  expect @ask(@open_request(id, pattern)).body == [0, 0, 0, 0, 1, 0, 0, 0]
}

// Builds a request whose only field is an id or a mask.
pub fn Client.about(self, opcode: u8, id: Int) -> List<u8> { @request(opcode, 0, @longs([id])) }

// Returns the properties in an XFONTINFO, each as NAME=value, and whatever follows them.
pub fn Client.properties_in(self, info: [u8]) -> (List<Text>, List<u8>) {
  count = @number_at(info, 40, 4)
  strings = info[48 + 20 * count..]
  properties = List.filled_by(count, i => {
    entry = info[48 + 20 * i..][..20]
    value = match entry[16] {
      0 => @string_at(entry[8..], strings)
      2 => "{i32.wrap(@number_at(entry, 8, 4))}"
      else => panic("a property of an unknown type")
    }

    "{@string_at(entry, strings)}={value}"
  })

  (properties, strings[@number_at(info, 44, 4)..])
}

fn Client.string_at(self, place: [u8], strings: [u8]) -> Text {
  Text.from_latin1(strings[@number_at(place, 0, 4)..][..@number_at(place, 4, 4)])
}

// The characters that a query names. They're sent as two bytes each if `is_wide` is set.
pub data Chars { codes: List<Int>, is_ranges: Bool = true, is_wide: Bool = false }

fn Client.query(self, narrow_opcode: u8, leading: [Int], chars: Chars) -> List<u8> {
  opcode = if chars.is_wide { narrow_opcode + 1 } else { narrow_opcode }
  codes = chars.codes.flat_map(code => {
    if chars.is_wide { concat([[u8(code / 256), u8(code % 256)]]) } else { concat([[u8(code)]]) }
  })

  @request(opcode, if chars.is_ranges { 1 } else { 0 }, concat([
    @longs(leading),
    @longs([chars.codes.size]),
    codes,
  ]))
}

pub fn Client.extents_request(self, id: Int, chars: Chars) -> List<u8> { @query(17, [id], chars) }

// The left and right bearings, the width, the ascent and the descent.
pub type Extents = [Int; 5]

fn Client.extents_at(self, bytes: [u8], at: Int) -> Extents {
  var fields: Extents = [0; 5]
  for i in 0..5 { fields[i] = i16.wrap(@number_at(bytes, at + 2 * i, 2)) }
  fields
}

pub fn Client.extents(self, id: Int, chars: Chars) -> List<Extents> {
  @extents_in(@ask(@extents_request(id, chars)).body)
}

pub fn Client.extents_in(self, body: [u8]) -> List<Extents> {
  count = @number_at(body, 0, 4)
  expect body.size == 4 + 12 * count
  List.filled_by(count, i => @extents_at(body, 4 + 12 * i))
}

pub data Layout { is_big: Bool, is_highest_first: Bool, framing: Int, pad: Int, unit: Int }

// Every bitmap format that the protocol allows. `pad` and `unit` are in bytes.
pub fn all_layouts() -> List<Layout> {
  List
    .filled_by(4 * 3 * 16, n => Layout {
      is_big: n % 2 == 1,
      is_highest_first: n / 2 % 2 == 1,
      framing: n / 4 % 3,
      pad: 1 << (n / 12 % 4),
      unit: 1 << (n / 48),
    })
    .filter(layout => layout.unit <= layout.pad)
}

pub const plain: Layout = Layout {
  is_big: true,
  is_highest_first: true,
  framing: 0,
  pad: 1,
  unit: 1,
}

pub fn Layout.word(self) -> Int {
  code_of = [0, 0, 1, 0, 2, 0, 0, 0, 3]
  orders = (if @is_big { 1 } else { 0 }) + (if @is_highest_first { 2 } else { 0 })
  orders + 4 * @framing + 0x100 * code_of[@pad] + 0x1000 * code_of[@unit]
}

// Returns a bitmap's rows of # and . as they were drawn. Its padding has to be blank.
pub fn Layout.decode(self, image: [u8], width: Int) -> List<Text> {
  if image.is_empty() { return [] }
  size = width.ceil_div(8 * @pad) * @pad
  expect image.size % size == 0
  List.filled_by(image.size / size, y => {
    var row = ""
    for at in 0..size by @unit {
      bytes = image[y * size + at..][..@unit]
      digits = (if @is_big { copy bytes } else { bytes.reversed() }).flat_map(b => concat([
        Int(b).to_radix(2, 8),
      ]))
      for digit in if @is_highest_first { digits } else { digits.reversed() } {
        row.push(if digit == '1' { '#' } else { '.' })
      }
    }

    expect not row[width..].has('#')
    row.truncate(width)
    row
  })
}

pub fn Client.bitmaps_request(self, id: Int, format: Int, chars: Chars) -> List<u8> {
  @query(19, [id, format], chars)
}

pub fn Client.bitmaps(self, id: Int, layout: Layout, chars: Chars) -> List<List<u8>> {
  @bitmaps_in(@ask(@bitmaps_request(id, layout.word(), chars)).body, layout)
}

pub fn Client.bitmaps_in(self, body: [u8], layout: Layout) -> List<List<u8>> {
  count = @number_at(body, 4, 4)
  images = body[12 + 8 * count..]
  expect @number_at(body, 0, 4) == 0 and images.size == @number_at(body, 8, 4).round_up(4)
  List.filled_by(count, i => {
    position = @number_at(body, 12 + 8 * i, 4)
    expect position % layout.pad == 0
    copy images[position..][..@number_at(body, 16 + 8 * i, 4)]
  })
}

// Returns the inked pixels of a bitmap, with y counted upward from the baseline. Its edges come
// only from what the server has sent, which is its extents and its font's XFONTINFO.
pub fn Client.ink_in(
  self,
  image: [u8],
  layout: Layout,
  own: Extents,
  info: [u8],
) -> List<(Int, Int)> {
  (low, high) = (@extents_at(info, 12), @extents_at(info, 24))
  var left = own[0], right = own[1], ascent = own[3], descent = own[4]
  if layout.framing >= 1 { (left, right) = (min(low[0], 0), max(high[1], high[2])) }
  if layout.framing == 2 {
    ascent = max(high[3], i16.wrap(@number_at(info, 36, 2)))
    descent = max(high[4], i16.wrap(@number_at(info, 38, 2)))
  }

  expect image.size == (ascent + descent) * (right - left).ceil_div(8 * layout.pad) * layout.pad
  var pixels = List<(Int, Int)>()
  for row, text in layout.decode(image, right - left) {
    for column, pixel in text.bytes {
      if pixel == '#' { pixels.push((left + column, ascent - 1 - row)) }
    }
  }

  pixels
}
