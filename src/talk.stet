// Handles one connection: it reads each request, and sends the session's answer.
import net
import tasks
import server/listener { Connection }
import ./images { Images }
import ./reply { has_bitmaps, is_head_for }
import ./request { Header, Refusal }
import ./session { Answer, Session }
import ./shelf { Edition, Fonts }
import ./transcript { Transcript }
import ./wire { Envelope, is_reply, word_size }

const piece_size = 64 << 10

// A client that's silent for this long is sent a KeepAlive, and has as long again to say anything.
const quiet_time = 10m

pub const options: listener.Options = listener.Options {
  shutdown_timeout: 4s,
  files_per_connection: 0,
  memory_per_connection: 4 << 20,  // what a client holds if it stops reading the largest extents
  limits: tasks.Limits { cpu: :per_slice(10s), memory: 64 << 20 },
}

pub fn handle_connection(edit connection: Connection) {
  connection.mark_idle()
  greeting = request.parse_greeting(connection.read_exact(request.greeting_size)) else return
  _ = connection.read_exact(greeting.auth_size)  // Anyone who can connect may read the fonts.
  var out = Transcript()
  out.send(edit connection, reply.welcome(greeting.order))

  var client = Session(greeting.order), seen = Fonts.edition()
  loop {
    wait_for_request(edit connection, edit out, client, edit seen)
    header = request.parse_header(connection.read_exact(request.header_size), client.order)
    client.count_request()

    // A request can't be shorter than its header, so there's no telling where the next one starts.
    if header.words == 0 {
      return out.send(edit connection, error(client, header, :bad_length(0)))
    }

    body = connection.read_exact(word_size * Int(header.words) - request.header_size)
    answer = client.answer(
      request.parse(header, body, client.order),
      Fonts.current().value,
    ) catch refusal {
      :packet(error(client, header, refusal))
    }

    send_answer(edit connection, edit out, client.envelope(), answer)
  }
}

// Sends events until a request starts to arrive. They're only sent here, so none splits a reply.
// `seen` is the last edition that the client has been told of, or didn't want to hear about.
fn wait_for_request(
  edit connection: Connection,
  edit out: Transcript,
  client: Session,
  edit seen: Edition,
) {
  var deadline = Clock.monotonic() + quiet_time, was_asked = false
  loop {
    latest = Fonts.edition()
    change = latest.change_since(seen)
    seen = latest
    if client.wants_font_events() and not change.is_nothing() {
      out.send(edit connection, reply.fonts_changed(client.envelope(), change, timestamp()))
    }

    connection.mark_idle()
    time_left = deadline - Clock.monotonic()
    match connection.wait_for_input_or(shelf.replaced, time_left, () => Fonts.edition() != latest) {
      :input => return
      :condition_met => {}
      :timed_out if was_asked => fail listener.EndReason.idle
      :timed_out => {
        out.send(edit connection, reply.keep_alive(client.envelope(), timestamp()))
        deadline = Clock.monotonic() + quiet_time
        was_asked = true
      }
    }
  }
}

fn send_answer(edit connection: Connection, edit out: Transcript, to: Envelope, answer: Answer) {
  proved require answer is not :bitmaps(_, _) or answer.is_for(to)

  match answer {
    :silence => {}
    :packet(bytes) => out.send(edit connection, bytes)
    :listing(fonts) => {
      for i, font in fonts {
        out.send(edit connection, reply.listed_font(to, font.value, fonts.size - i))
      }

      out.send(edit connection, reply.end_of_listing(to))
    }
    :bitmaps(head, wanted) => send_bitmaps(edit connection, edit out, proof_only(to), head, wanted)
  }
}

// Only one piece is in memory at a time, however large the reply or slow the client.
fn send_bitmaps(
  edit connection: Connection,
  edit out: Transcript,
  to: ProofOnly<Envelope>,
  take head: List<u8>,
  wanted: Images,
) {
  proved require is_head_for(head, to, wanted)
  claim if succeeds {
    bytes = out.since(old out)
    out.continues(old out) and is_reply(bytes, to) and has_bitmaps(bytes, to.order, wanted)
  }

  spec start = head
  var piece = head, sent = 0
  for done, code in wanted.codes {
    spec so_far = out.since(old out) + piece

    invariant out.continues(old out) and sent == out.since(old out).size
    invariant start.is_prefix_of(so_far) and so_far.size == start.size + wanted.size_of_first(done)
    invariant wanted.are_in(so_far, start.size, done)

    if piece.size >= piece_size {
      out.send(edit connection, piece)
      sent += piece.size
      piece.clear()
    }

    piece.extend(wanted.draw(code))
  }

  piece.grow_by(wire.padding_after(sent + piece.size), 0)
  out.send(edit connection, piece)
  proof reply.offsets_lead_to_bitmaps(out.since(old out), start, to, wanted)
}

fn error(client: Session, header: Header, refusal: Refusal) -> List<u8> {
  reply.error(client.envelope(), refusal, header.opcode, timestamp())
}

// The protocol's clock counts milliseconds from any origin, and wraps.
fn timestamp() -> u32 { u32.wrap(Clock.now().ms()) }

// The protocol has no goodbye, and its "busy" needs a byte order, which a client that's turned away
// hasn't declared yet.
pub fn send_goodbye(_socket: net.Conn, _reason: listener.EndReason) {}
