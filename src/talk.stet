// Handles one connection: it reads each request, and sends the session's answer.
import net
import tasks
import server/listener { Connection }
import ./images { Images }
import ./reply
import ./request { Header, Refusal }
import ./session { Answer, Session }
import ./shelf { Edition, Fonts }
import ./wire { Envelope, word_size }

const piece_size = 64 << 10

// A client that's silent for this long is sent a KeepAlive, and has as long again to say anything.
const quiet_time = 10m

pub const options: listener.Options = listener.Options {
  shutdown_timeout: 4s,
  files_per_connection: 0,
  memory_per_connection: 4 << 20,  // what a client holds if it stops reading the largest extents
  limits: tasks.Limits { cpu: :per_slice(10s), memory: 64 << 20 },
}

pub fn handle_connection(edit connection: Connection) {
  connection.mark_idle()
  greeting = request.parse_greeting(connection.read_exact(request.greeting_size)) else return
  _ = connection.read_exact(greeting.auth_size)  // Anyone who can connect may read the fonts.
  connection.send(reply.welcome(greeting.order))

  var client = Session(greeting.order), seen = Fonts.edition()
  loop {
    wait_for_request(edit connection, client, edit seen)
    header = request.parse_header(connection.read_exact(request.header_size), client.order)
    client.count_request()

    // A request can't be shorter than its header, so there's no telling where the next one starts.
    if header.words == 0 {
      return connection.send(error(client, header, :bad_length(0)))
    }

    body = connection.read_exact(word_size * Int(header.words) - request.header_size)
    answer = client.answer(
      request.parse(header, body, client.order),
      Fonts.current().value,
    ) catch refusal {
      :packet(error(client, header, refusal))
    }

    send_answer(edit connection, client.envelope(), answer)
  }
}

// Sends events until a request starts to arrive. They're only sent here, so none splits a reply.
// `seen` is the last edition that the client has been told of, or didn't want to hear about.
fn wait_for_request(edit connection: Connection, client: Session, edit seen: Edition) {
  var deadline = Clock.monotonic() + quiet_time, was_asked = false
  loop {
    latest = Fonts.edition()
    change = latest.change_since(seen)
    seen = latest
    if client.wants_font_events() and not change.is_nothing() {
      connection.send(reply.fonts_changed(client.envelope(), change, timestamp()))
    }

    connection.mark_idle()
    time_left = deadline - Clock.monotonic()
    match connection.wait_for_input_or(shelf.replaced, time_left, () => Fonts.edition() != latest) {
      :input => return
      :condition_met => {}
      :timed_out if was_asked => fail listener.EndReason.idle
      :timed_out => {
        connection.send(reply.keep_alive(client.envelope(), timestamp()))
        deadline = Clock.monotonic() + quiet_time
        was_asked = true
      }
    }
  }
}

fn send_answer(edit connection: Connection, to: Envelope, answer: Answer) {
  match answer {
    :silence => {}
    :packet(bytes) => connection.send(bytes)
    :listing(fonts) => {
      for i, font in fonts {
        connection.send(reply.listed_font(to, font.value, fonts.size - i))
      }

      connection.send(reply.end_of_listing(to))
    }
    :bitmaps(head, wanted) => send_bitmaps(edit connection, head, wanted)
  }
}

// Only one piece is in memory at a time, however large the reply or slow the client.
fn send_bitmaps(edit connection: Connection, take head: List<u8>, wanted: Images) {
  var piece = head, sent = 0
  for code in wanted.codes {
    if piece.size >= piece_size {
      connection.send(piece)
      sent += piece.size
      piece.clear()
    }

    piece.extend(wanted.draw(code))
  }

  piece.grow_by(wire.padding_after(sent + piece.size), 0)
  connection.send(piece)
}

fn error(client: Session, header: Header, refusal: Refusal) -> List<u8> {
  reply.error(client.envelope(), refusal, header.opcode, timestamp())
}

// The protocol's clock counts milliseconds from any origin, and wraps.
fn timestamp() -> u32 { u32.wrap(Clock.now().ms()) }

// The protocol has no goodbye, and its "busy" needs a byte order, which a client that's turned away
// hasn't declared yet.
pub fn send_goodbye(_socket: net.Conn, _reason: listener.EndReason) {}
