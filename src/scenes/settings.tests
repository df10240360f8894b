// The requests that change no font: extensions, access contexts and resolutions.
import server/scenarios
import ../main { with_client }
import ../testing/client { Packet }

test "there are no extensions" with scenarios {
  with_client(client => {
    expect client.ask(client.request(1)) == Packet { kind: 0, detail: 0, sequence: 1, body: [] }
    answer = client.ask(client.request(2, 5, "SHAPE"))
    expect answer == Packet { kind: 0, detail: 0, sequence: 2, body: List.filled(12, u8(0)) }
  })
}

test "an access context can be used from when it's created until it's freed" with scenarios {
  with_client(client => {
    // X servers send four spare bytes when they have no credentials.
    expect client.ask(client.request(8, 0, client.longs([5, 0]))).body == [0, 0, 0, 0]
    expect client.refusal(client.about(8, 5)) == (6, client.longs([5]))
    expect client.exchange(client.about(10, 5) + client.about(10, 0) + client.about(9, 5)) == []
    for opcode in [u8(9), 10] {
      expect client.refusal(client.about(opcode, 5)) == (5, client.longs([5]))
    }
  })
}

test "a client may have 16,384 access contexts at a time" with scenarios {
  with_client(client => {
    granted: List<u8> = [0, 0, 0, 0]
    for first in 1..=16_384 by 1024 {
      replies =
        client.exchange(List.filled_by(1024, i => first + i).flat_map(id => client.about(8, id)))
      expect replies.size == 1024
        and replies.all(reply => reply.kind == 0 and reply.body == granted)
    }

    expect client.refusal(client.about(8, 16_385)) == (9, [])
    expect client.ask(client.about(9, 1) + client.about(8, 16_385)).body == granted
    client.open(1, "sketch")
  })
}

test "resolutions are kept until they're replaced or reset" with scenarios {
  with_client(client => {
    two = client.shorts([100, 100, 120, 300, 600, 90])
    expect client.exchange(client.request(11, 2, two)) == []

    [refused] = client.exchange(client.request(11, 1, client.shorts([96, 0, 120])))
      else panic("not one error")
    expect (refused.kind, refused.detail) == (1, 8)
      and refused.body[6..] == client.shorts([96, 0, 120])
    expect client.ask(client.request(12)) == Packet { kind: 0, detail: 2, sequence: 3, body: two }

    expect client.ask(client.request(11) + client.request(12)).body
      == client.shorts([75, 75, 120, 0])
  })
}
