// Handles one connection: it reads each request, and sends the session's answer.
import cursor { ByteOrder }
import net
import tasks
import server/listener { Connection }
import ./images { Images }
import ./library { Library }
import ./news { News }
import ./reply { Topic, has_bitmaps, has_extents, has_font_info, is_head_for }
import ./request { Header, Refusal, Request, declares }
import ./selection { codes_named, is_allowed }
import ./session { Answer, Session }
import ./shelf { Fonts }
import ./transcript { Transcript }
import ./wire { Envelope, Writer, are_packets, has_u16, is_error, is_reply, word_size }

const piece_size = 64 << 10

// A client that's silent for this long is sent a KeepAlive, and has as long again to say anything.
const quiet_time = 10m

pub const options: listener.Options = listener.Options {
  shutdown_timeout: 4s,
  files_per_connection: 0,
  memory_per_connection: 4 << 20,  // what a client holds if it stops reading the largest extents
  limits: tasks.Limits { cpu: :per_slice(10s), memory: 64 << 20 },
}

pub fn handle_connection(edit connection: Connection) {
  // The byte order is the one that the client's first byte asks for.
  claim before converse(now, order) {
    declares(now.consumed[old connection.consumed.size..], order)
  }

  // Nothing is sent but what's in its transcript.
  claim never uses network except [
    Transcript.send,
    Connection.read_exact,
    Connection.wait_for_input_or,
  ]
  claim never uses Transcript.send except [converse]

  // No client can change what the others are offered.
  claim never uses Fonts.replace

  connection.mark_idle()
  greeting = request.parse_greeting(connection.read_exact(request.greeting_size)) else return
  _ = connection.read_exact(greeting.auth_size)  // Anyone who can connect may read the fonts.
  converse(edit connection, greeting.order)
}

fn converse(edit connection: Connection, order: ByteOrder) {
  // Whatever is written for this client is in its order, even by code that's added later.
  claim before Writer.new(used) { used == order }

  // Its requests are numbered from 1, and it keeps one session and one transcript.
  claim before take_request(_, _, client, _) {
    client.order == order and client.sequence == take_request.calls.size % 0x1_0000
  }

  claim Session.new.calls.size <= 1 and Transcript.new.calls.size <= 1
  claim never uses Transcript.send except [send_welcome, wait_for_request, take_request]

  var out = Transcript()
  send_welcome(edit connection, edit out, order)

  var client = Session(order), changes = News()
  loop {
    wait_for_request(edit connection, edit out, client, edit changes)
    if not take_request(edit connection, edit out, edit client, edit changes) { return }
  }
}

fn send_welcome(edit connection: Connection, edit out: Transcript, order: ByteOrder) {
  out.send(edit connection, reply.welcome(order))
}

// Reads one request and responds to it. Returns false if no other can follow it.
fn take_request(
  edit connection: Connection,
  edit out: Transcript,
  edit client: Session,
  edit changes: News,
) -> Bool {
  // It reads just as much as the request says that it has, so the next one starts in its place.
  spec start = old connection.consumed.size
  claim if succeeds and result {
    taken = connection.consumed[start..]
    taken.size % 4 == 0
      and has_u16(taken, 2, client.order, taken.size / 4)
      and respond.calls.size == 1
  }

  claim before respond(now, _, _, header, body, _) {
    taken = now.consumed[start..]
    taken.size >= 4 and taken[..2] == [header.opcode, header.detail] and taken[4..] == body
  }

  // What `respond` sends is all that's sent for it, and no font changes on the way there.
  claim before respond(_, now, asker, _, _, _) {
    now.sent == old out.sent and identical(asker.fonts, old client.fonts)
  }

  claim every respond(_, left, _, _, _, _) returned _ { left.sent == out.sent }

  // Every request is counted, and what's sent for it is one error, or else whole replies.
  claim if succeeds {
    bytes = out.since(old out)
    client.sequence == (old client.sequence + 1) % 0x1_0000
      and (is_error(bytes, client.envelope()) or are_packets(bytes, client.envelope(), 0))
  }

  header = request.parse_header(connection.read_exact(request.header_size), client.order)
  client.count_request()

  // A request can't be shorter than its header, so there's no telling where the next one starts.
  if header.words == 0 {
    out.send(edit connection, error(client, header, :bad_length(0)))
    return false
  }

  body = connection.read_exact(word_size * Int(header.words) - request.header_size)

  // The shelf may have changed while the request arrived. Later news starts from this answer.
  changes.catch_up(client)
  respond(edit connection, edit out, edit client, header, body, changes.seen.value)
  true
}

fn respond(
  edit connection: Connection,
  edit out: Transcript,
  edit client: Session,
  header: Header,
  body: [u8],
  shelved: Library,
) {
  spec to = (old client).envelope()
  claim client.envelope() == to and connection.consumed == old connection.consumed
  claim if succeeds { out.continues(old out) }

  // A request is refused by one error, which changes nothing. Otherwise it's owed its replies.
  claim if succeeds {
    bytes = out.since(old out)
    (is_error(bytes, to) and identical(client, old client))
      or (request.parse(header, body, to.order) returns asked
        and are_packets(bytes, to, 0)
        and bytes.is_empty() != asked.has_reply())
  }

  claim if succeeds and request.parse(header, body, to.order) returns asked {
    answers_query(out.since(old out), asked, old client)
      and client.keeps_fonts_of(
        old client,
        closed: if asked is :close_font(id) { id } else { none },
      )
  }

  answer = client.answer(request.parse(header, body, client.order), shelved) catch refusal {
    return out.send(edit connection, error(client, header, refusal))
  }

  send_answer(edit connection, edit out, client.envelope(), answer)
}

// Whether `bytes` is what `client` should be sent, if it asked about a font that it has open.
spec fn answers_query(bytes: [u8], asked: Request, client: Session) -> Bool {
  to = client.envelope()
  match asked {
    :query_info(id) => match client.fonts.get(id) {
      some(font) => is_reply(bytes, to) and has_font_info(bytes, 8, to.order, font.value)
      none => is_error(bytes, to)
    }
    :query_extents(id, chosen) => match client.fonts.get(id) {
      some(font) if is_allowed(chosen, font.codes) => is_reply(bytes, to)
        and has_extents(bytes, to.order, font.value, codes_named(chosen, font.codes))
      else => is_error(bytes, to)
    }
    :query_bitmaps(id, format, chosen) => match client.fonts.get(id) {
      some(font) if is_allowed(chosen, font.codes) => {
        wanted = Images { font, format, codes: codes_named(chosen, font.codes) }
        if wanted.total_size() >= 1 << 32 {
          is_error(bytes, to)
        } else {
          is_reply(bytes, to) and has_bitmaps(bytes, to.order, wanted)
        }
      }
      else => is_error(bytes, to)
    }
    else => true
  }
}

// Sends events until a request starts to arrive. They're only sent here, so none splits a reply.
fn wait_for_request(
  edit connection: Connection,
  edit out: Transcript,
  client: Session,
  edit changes: News,
) {
  // It sends only whole events, which have the last request's number, and takes no input.
  claim if succeeds { are_packets(out.since(old out), client.envelope(), 2) }
  claim connection.consumed == old connection.consumed

  var deadline = Clock.monotonic() + quiet_time, was_asked = false
  loop {
    invariant out.continues(old out) and are_packets(out.since(old out), client.envelope(), 2)

    changes.catch_up(client)
    for topic in Topic.all {
      change = changes.take_change(topic)
      if client.wants_events(topic) and not change.is_nothing() {
        event = reply.changed(client.envelope(), topic, change, timestamp())
        proof wire.one_more_packet(out.since(old out), event, client.envelope(), 2)
        out.send(edit connection, event)
      }
    }

    connection.mark_idle()
    time_left = deadline - Clock.monotonic()
    latest = changes.edition
    match connection.wait_for_input_or(shelf.replaced, time_left, () => Fonts.edition() != latest) {
      :input => return
      :condition_met => {}
      :timed_out if was_asked => fail listener.EndReason.idle
      :timed_out => {
        event = reply.keep_alive(client.envelope(), timestamp())
        proof wire.one_more_packet(out.since(old out), event, client.envelope(), 2)
        out.send(edit connection, event)
        deadline = Clock.monotonic() + quiet_time
        was_asked = true
      }
    }
  }
}

fn send_answer(edit connection: Connection, edit out: Transcript, to: Envelope, answer: Answer) {
  proved require answer.is_for(to)
  claim connection.consumed == old connection.consumed
  claim if succeeds {
    bytes = out.since(old out)
    out.continues(old out) and are_packets(bytes, to, 0) and match answer {
      :silence => bytes.is_empty()
      :packet(given) => bytes == given
      :listing(_) => not bytes.is_empty()
      :bitmaps(_, wanted) => is_reply(bytes, to) and has_bitmaps(bytes, to.order, wanted)
    }
  }

  match answer {
    :silence => {}
    :packet(bytes) => out.send(edit connection, bytes)
    :listing(fonts) => {
      for i, font in fonts {
        listed = reply.listed_font(to, font.value, fonts.size - i)
        proof wire.one_more_packet(out.since(old out), listed, to, 0)
        out.send(edit connection, listed)
      }

      out.send(edit connection, reply.end_of_listing(to))
    }
    :bitmaps(head, wanted) => send_bitmaps(edit connection, edit out, proof_only(to), head, wanted)
  }
}

// Only one piece is in memory at a time, however large the reply or slow the client.
fn send_bitmaps(
  edit connection: Connection,
  edit out: Transcript,
  to: ProofOnly<Envelope>,
  take head: List<u8>,
  wanted: Images,
) {
  proved require is_head_for(head, to, wanted)
  claim connection.consumed == old connection.consumed
  claim if succeeds {
    bytes = out.since(old out)
    out.continues(old out) and is_reply(bytes, to) and has_bitmaps(bytes, to.order, wanted)
  }

  spec start = head
  var piece = head, sent = 0
  for done, code in wanted.codes {
    spec so_far = out.since(old out) + piece

    invariant out.continues(old out) and sent == out.since(old out).size
    invariant start.is_prefix_of(so_far) and so_far.size == start.size + wanted.size_of_first(done)

    // What's been sent and what's waiting have each bitmap so far, wherever the pieces were cut.
    invariant wanted.are_in(so_far, start.size, done)

    if piece.size >= piece_size {
      out.send(edit connection, piece)
      sent += piece.size
      piece.clear()
    }

    piece.extend(wanted.draw(code))
  }

  piece.grow_by(wire.padding_after(sent + piece.size), 0)
  out.send(edit connection, piece)
  proof reply.offsets_lead_to_bitmaps(out.since(old out), start, to, wanted)
}

fn error(client: Session, header: Header, refusal: Refusal) -> List<u8> {
  reply.error(client.envelope(), refusal, header.opcode, timestamp())
}

// The protocol's clock counts milliseconds from any origin, and wraps.
fn timestamp() -> u32 { u32.wrap(Clock.now().ms()) }

// The protocol has no goodbye, and its "busy" needs a byte order, which a client that's turned away
// hasn't declared yet.
pub fn send_goodbye(_socket: net.Conn, _reason: listener.EndReason) {}
