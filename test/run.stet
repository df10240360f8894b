// Runs the built server on real sockets and files, for what a simulation can't show: a font with
// every code, the largest glyph, the largest requests, many catalogues and many clients.
import exec
import file_details
import io
import net
import settings
import tasks
import unix

fn main() {
  program = Env.get("PROGRAM") else panic("PROGRAM isn't set")
  port = settings.port("PORT") else panic("PORT isn't set")
  save_fonts()
  command = exec.any_program(program, ["--listen", "127.0.0.1:{port}", "--fonts", "fonts"])
  :started(server) = exec.start(command, exec.Start { output: :pipe, error: :inherit })
    else panic("the server didn't start")
  if Exec.stream(server, :output)?.next() is none { panic("the server didn't start") }

  // This one asks for nearly 4 GiB and reads none of it, which mustn't hold up the others.
  var stalled = connect(port, "huge")
  stalled.send(19, 0, concat([longs([1, plain_format, 2047]), List.filled(2047, u8(0))]))

  check_whole_font_for_many_clients(port)
  check_largest_queries(port)
  check_largest_glyph(port)
  check_limit_on_open_fonts(port)
  check_numbers_wrap(port)
  check_oversized_file(port)
  check_many_catalogues(port)
  check_short_names(port)
  check_rename_beside_largest_file(port)
  check_links(port)

  ensure(long_at(stalled.receive(20), 16) == 2047 << 21, "the largest reply is under way")

  // On Windows, :term is a kill.
  stopped = exec.stop(server, :term, 10s)
  if stopped is not :exited(0) and Process.system() is not :windows {
    panic("the server didn't stop cleanly")
  }
}

const plain_format = 3  // The highest bit first, with rows padded to a byte.

fn is_drawn(code: Int) -> Bool { code % 7 != 3 }

// The middle row of each glyph in "full" spells its code. "huge" has one glyph of the largest size.
fn save_fonts() {
  io.make_folders("fonts")
  var full = List<Text>()
  for code in 0..=0xffff {
    if is_drawn(code) {
      full.push(glyph(code, "16 3 0 0", "ffff\n{code.hex(4)}\nffff\n"))
    }
  }

  io.save("fonts/full.bdf", font_file("full", full))
  huge = glyph(0, "4096 4096 -2048 -2048", "{"c1".repeat(512)}\n".repeat(4096))
  io.save("fonts/huge.bdf", font_file("huge", [huge]))

  small = font_file("oversized", [glyph(0, "0 0 0 0", "")])
  io.save("fonts/a-oversized.bdf", small.pad_end((64 << 20) + 1))
}

fn font_file(name: Str, glyphs: [Text]) -> Text {
  "STARTFONT 2.1\nFONT {name}\nCHARS {glyphs.size}\n{glyphs.join("")}ENDFONT\n"
}

fn glyph(code: Int, box: Str, rows: Str) -> Text {
  "STARTCHAR x\nENCODING {code}\nDWIDTH 16 0\nBBX {box}\nBITMAP\n{rows}ENDCHAR\n"
}

fn check_whole_font_for_many_clients(port: net.Port) {
  var clients = List<Client>()
  for _ in 0..100 { clients.push(connect(port, "full")) }
  for client in clients { client.send(20, 1, longs([1, plain_format, 0])) }
  for edit client in clients { check_images(client.reply(), 0x1_0000) }
}

fn check_largest_queries(port: net.Port) {
  var client = connect(port, "full")
  four_times = longs([8, 0xffff, 0xffff, 0xffff, 0xffff])
  client.send(20, 1, longs([1, plain_format]) + four_times)
  check_images(client.reply(), 0x4_0000)

  client.send(18, 1, longs([1]) + four_times)
  extents = client.reply()
  for i in 0..0x4_0000 {
    right_bearing = extents.be16(12 + 12 * i + 2)
    ensure(
      right_bearing == (if is_drawn(i % 0x1_0000) { 16 } else { 0 }),
      "extents keep their places",
    )
  }

  // This fills the longest request.
  count = (4 * 0xffff - 16) / 2
  var list = longs([1, plain_format, count])
  for i in 0..count { list.put_be16(u16(i % 0x1_0000)) }
  client.send(20, 0, list)
  check_images(client.reply(), count)
}

// Checks a reply for `count` codes of "full", which count up from 0 and wrap.
fn check_images(reply: [u8], count: Int) {
  ensure(long_at(reply, 12) == count, "there's an entry for each code")
  images = reply[20 + 8 * count..]
  for i in 0..count {
    code = i % 0x1_0000
    image = images[long_at(reply, 20 + 8 * i)..][..long_at(reply, 24 + 8 * i)]
    is_right = if is_drawn(code) {
      image.size == 6 and image.be16(2) == u16(code)
    } else {
      image.is_empty()
    }

    ensure(is_right, "each bitmap is on its own code")
  }
}

fn check_largest_glyph(port: net.Port) {
  var client = connect(port, "huge")
  client.send(19, 1, longs([1, 0x3300, 0]))  // The lowest bit first, in units of 64 bits.
  ensure(client.reply()[28..] == List.filled(2 << 20, u8(0x83)), "the largest glyph is whole")

  client.send(19, 0, concat([longs([1, plain_format, 2048]), List.filled(2048, u8(0))]))
  ensure(client.reply().starts_with(alloc_error), "4 GiB of bitmaps are refused")
}

const alloc_error: [u8; 2] = [1, 9]

fn check_limit_on_open_fonts(port: net.Port) {
  var client = connect(port, "full")
  for id in 2..=16_384 {
    ensure(client.open(id, "full")[0] == 0, "16,384 fonts can be open")
  }

  ensure(client.open(16_385, "full").starts_with(alloc_error), "one more is refused")
}

// The open is request 1, and the NoOps take the count to 65,534.
fn check_numbers_wrap(port: net.Port) {
  var client = connect(port, "full")
  for _ in 2..=0xfffe { client.send(0, 0, []) }
  for expected in [u16(0xffff), 0, 1] {
    client.send(1, 0, [])
    ensure(client.reply().be16(2) == expected, "a request's number wraps at 16 bits")
  }
}

fn check_oversized_file(port: net.Port) {
  var client = connect(port, "full")
  ensure(client.open(2, "oversized").starts_with(name_error), "a file over 64 MiB isn't served")
}

const name_error: [u8; 2] = [1, 7]

fn check_many_catalogues(port: net.Port) {
  var client = connect(port, "full")
  client.send(4, 1, concat([[3], "all"]))
  for round in 0..100 {
    io.make_folders("fonts/round{round}", durable: false)
    for i in 0..20 {
      io.save("fonts/round{round}/{i}.bdf", bar_font("small{i}", round + 1), durable: false)
    }
  }

  // The last of them to be read has the widest bar.
  var last = connect(port, "full")
  wait_until(30s, "the catalogues are found", () => last.count_names(3) == 102)
  last.send(4, 1, concat([[7], "round99"]))
  wait_until(30s, "the catalogues are read", () => last.count_names(13) == 20)
  ensure(last.width_of("small19") == 100, "a round has its own fonts")
  ensure(client.count_names(13) == 22, "each name is listed once")
  ensure(client.width_of("small19") == 1, "a name belongs to the first catalogue")

  io.save("fonts/small.bdf", bar_font("small19", 200), durable: false)
  wait_until(2s, "a new font arrives in two seconds", () => client.width_of("small19") == 200)
  io.save("fonts/small.bdf", bar_font("small19", 201), durable: false)
  wait_until(2s, "a save arrives in two seconds", () => client.width_of("small19") == 201)

  // This is the longest choice.
  names = List
    .filled_by(255, i => "ROUND{99 - i % 100}")
    .flat_map(name => concat([[u8(name.size)], name]))
  client.send(4, 255, names)
  client.send(5, 0, [])
  ensure(client.reply()[8..].starts_with(names), "a choice comes back as it was sent")
  ensure(client.width_of("small19") == 100, "a choice keeps its order")
}

// This uses the catalogues that `check_many_catalogues` left.
fn check_short_names(port: net.Port) {
  var client = connect(port, "full")
  client.send(4, 1, concat([[3], "all"]))
  ensure(client.width_of("18") == 1, "a short name belongs to the first catalogue")
  ensure(client.open(2, "19").starts_with(name_error), "a replaced round isn't opened")

  // With its ending, this is the longest name that a file can have.
  longest = "x".repeat(251)
  io.save("fonts/round99/.new", bar_font("long", 7), durable: false)
  io.rename("fonts/round99/.new", "fonts/round99/{longest}.bdf")
  wait_until(30s, "the file is read", () => client.count_names(13) == 23)
  ensure(client.width_of(longest.upper_ascii()) == 7, "the longest short name opens")
  ensure(client.open(2, "x".repeat(255)).starts_with(name_error), "a longer name doesn't")
}

// `small.bdf` hides each round's `19.bdf`. It's renamed at about the time that 64 MiB are read.
fn check_rename_beside_largest_file(port: net.Port) {
  var client = connect(port, "full")
  client.send(4, 1, concat([[3], "all"]))
  glyphs = List.filled_by(65_000, code => glyph(code, "16 16 0 0", "a5a5\n".repeat(16)))
  io.save("fonts/big.bdf", font_file("big", glyphs).pad_end(64 << 20), durable: false)
  _ = tasks.sleep(1s)
  io.rename("fonts/small.bdf", "fonts/final.bdf", durable: false)
  wait_until(30s, "the renamed draft is read", () => {
    ensure(client.open(2, "19").starts_with(name_error), "a rename doesn't uncover an older round")
    client.open(3, "final")[0] == 0
  })
}

fn check_links(port: net.Port) {
  var client = connect(port, "full")
  count = client.count_names(3)
  io.make_folders("outside")
  targets: List<Path> = ["../outside", "../fonts/round1", "current", "nowhere"]
  for target in targets {
    point_current_at("round1")
    wait_until(30s, "a link is a catalogue", () => client.count_names(3) == count + 1)
    point_current_at(target)
    wait_until(30s, "a bad link's catalogue goes", () => client.count_names(3) == count)
  }
}

fn point_current_at(target: Path) {
  file_details.make_symlink(target, "link")
  io.rename("link", "fonts/current", durable: false)
}

fn bar_font(name: Str, width: Int) -> Text {
  font_file(name, [glyph(0, "1 1 {width - 1} 0", "80\n")])
}

fn wait_until<E>(limit: Duration, what: Str, is_done: fn() -> Bool fails E) {
  deadline = Clock.monotonic() + limit
  while not is_done() {
    ensure(Clock.monotonic() < deadline, what)
    _ = tasks.sleep(20ms)
  }
}

fn ensure(holds: Bool, what: Str) {
  if not holds { panic("expected that {what}") }
}

// A big-endian client.
type Client { socket: net.Conn, unread: List<u8> = [] }

// Connects, and opens `font` with the id 1.
fn connect(port: net.Port, font: Str) -> Client {
  var client = Client { socket: net.connect("127.0.0.1", port) }
  client.socket.add(['B', 0, 0, 2, 0, 0, 0, 0])
  welcome = client.receive(16)
  _ = client.receive(4 * long_at(welcome, 12) - 4)
  ensure(client.open(1, font)[0] == 0, "the font opens")
  client
}

fn Client.open(edit self, id: Int, font: Str) -> List<u8> {
  @send(15, 0, concat([longs([id, 0, 0]), [u8(font.size)], font]))
  @reply()
}

// Lists all the catalogues or all the fonts.
fn Client.count_names(edit self, opcode: u8) -> Int {
  @send(opcode, 0, concat([longs([1000]), [0, 1, 0, 0], "*"]))
  long_at(@reply(), 12)
}

// Returns the largest right bearing in the font that it gets for this name now.
fn Client.width_of(edit self, font: Str) -> Int {
  ensure(@open(2, font)[0] == 0, "the font opens")
  @send(16, 0, longs([2]))
  info = @reply()
  @send(21, 0, longs([2]))
  Int(info.be16(34) else panic("the reply is too short"))
}

fn Client.send(self, opcode: u8, detail: u8, body: [u8]) {
  words = 1 + body.size.ceil_div(4)
  var request = concat([[opcode, detail], u16(words).be_bytes(), body])
  request.grow_to(4 * words, 0)
  @socket.add(request)
}

fn Client.reply(edit self) -> List<u8> {
  header = @receive(8)
  header + @receive(4 * long_at(header, 4) - 8)
}

fn Client.receive(edit self, size: Int) -> List<u8> {
  while @unread.size < size {
    @unread.append(@socket.next() else panic("the server hung up"))
  }

  rest = @unread.split_off(size)
  replace(edit @unread, rest)
}

fn longs(values: [Int]) -> List<u8> { values.flat_map(value => concat([u32(value).be_bytes()])) }

fn long_at(bytes: [u8], at: Int) -> Int { Int(bytes.be32(at) else panic("the reply is too short")) }
