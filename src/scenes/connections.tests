// Connecting, how requests are framed and numbered, and clients that go quiet.
import cursor { ByteOrder }
import server/scenarios { wait, write_bytes }
import ../main { with_client, with_server }
import ../testing/client { Client, connect }

test "the welcome is in the byte order that the client declared" with scenarios {
  with_server(() => {
    vendor = "Bitmap Font Proofing Server\0"
    big: List<u8> = [0, 0, 0, 2, 0, 0, 0, 0, 0, 0, 0, 0, 0, 0, 0, 10, 255, 255, 0, 27, 0, 0, 0, 1]
    expect write_bytes("a", ['B', 0, 0, 2, 0, 0, 0, 0], 1s).bytes() == concat([big, vendor])

    small: List<u8> = [0, 0, 2, 0, 0, 0, 0, 0, 0, 0, 0, 0, 10, 0, 0, 0, 255, 255, 27, 0, 1, 0, 0, 0]
    expect write_bytes("b", ['l', 0, 2, 0, 0, 0, 0, 0], 1s).bytes() == concat([small, vendor])
  })
}

test "credentials are skipped, and a client of another version is offered 2.0" with scenarios {
  with_server(() => {
    client = Client { name: "a", order: :big }
    greeting = concat(["B", [1], client.shorts([3, 1, 3, 4, 4]), "namedata"])
    expect client.send(greeting).starts_with(client.shorts([0, 2, 0]))
    expect client.ask(client.request(1)).sequence == 1
  })
}

test "a connection that declares no byte order is closed" with scenarios {
  with_server(() => {
    reply = write_bytes("a", "hello, world", 1s)
    expect reply.bytes().is_empty() and reply.is_closed()
  })
}

test "a refused request is numbered, and doesn't spoil the next" with scenarios {
  with_client(client => {
    expect client.refusal(client.request(99, 0, "anything")) == (0, [])
    expect client.refusal(client.request(1, 0, "long")) == (10, client.longs([2]))
    expect client.refusal(client.request(2, 9, "short")) == (10, client.longs([3]))
    expect client.exchange(client.request(0)) == []
    expect client.ask(client.request(1)).sequence == 5
  })
}

type Opcode = u8 where it <= 23
type Word = Int where 0 <= it <= 3
type Words = List<Word> where it.size <= 5
type Attempts = List<(Opcode, Word, Words)> where it.size <= 12

test "whatever is sent in one go, each answer is whole and has its own request's number" (
  attempts: Attempts,
  order: ByteOrder,
) with scenarios {
  with_server(() => {
    client = connect("a", order)
    client.open(1, "wide")
    requests = attempts.flat_map(
      ((opcode, detail, words)) => client.request(opcode, u8(detail), client.longs(words))
    )
    packets = client.exchange(requests + client.search(13, "wide"))
    for i, (opcode, _, _) in attempts {
      kinds = packets.filter(packet => packet.sequence == i + 2).map(packet => packet.kind)
      is_silent = opcode is 0 | 4 | 6 | 9 | 10 | 11 | 21
      expect kinds == [1] or kinds == if is_silent { [] } else { [0] }
    }

    last = packets.last() else panic("no reply")
    expect packets.is_sorted_by(packet => packet.sequence)
    expect last.sequence == attempts.size + 2 and client.names_in(last) == ["Wide"]
  })
}

test "a request may arrive a byte at a time" with scenarios {
  with_client(client => {
    request = client.request(2, 1, "X")
    for byte in request[..7] { expect client.send([byte]) == [] }
    expect client.ask(request[7..]).sequence == 1
  })
}

test "a request of no length is refused, and ends the connection" with scenarios {
  with_client(client => {
    reply = write_bytes(client.name, [1, 0, 0, 0], 1s)
    expect reply.bytes().starts_with([1, 10]) and reply.is_closed()
  })
}

test "a silent client stays connected for as long as it answers KeepAlive" with scenarios {
  with_client(client => {
    wait(11m, jumps: 11)
    expect client.exchange([]).map(event => (event.kind, event.detail)) == [(2, 0)]
    expect client.exchange(client.request(0)) == []

    wait(15m, jumps: 15)
    expect not write_bytes(client.name, [], 1s).is_closed()
    wait(11m, jumps: 11)
    expect write_bytes(client.name, [], 1s).is_closed()
  })
}

test "a client that stalls partway through a request is disconnected" with scenarios {
  with_client(client => {
    expect client.send(client.about(16, 1)[..each(2, 6)]) == []
    wait(55s)
    expect not write_bytes(client.name, [], 1s).is_closed()
    wait(10s)
    expect write_bytes(client.name, [], 1s).is_closed()
  })
}
