// All that one client has been sent, so that claims can be about the bytes that leave, however
// they're cut into pieces. Nothing is really stored.
import server/listener { Connection }

pub unique type Transcript { pub readonly sent: ProofOnly<List<u8>> = proof_only([]) }

pub fn Transcript.new() -> Transcript { Transcript {} }

pub fn Transcript.send(edit self, edit connection: Connection, bytes: [u8]) {
  claim before Connection.send(_, given) { given == bytes }
  claim if succeeds {
    Connection.send.calls.size == 1 and @sent == old @sent + bytes
  }

  claim connection.consumed == old connection.consumed

  connection.send(bytes)
  @sent = proof_only(@sent + bytes)
}

// Whether this is `before`, followed by what `since` gives.
pub spec fn Transcript.continues(self, before: Transcript) -> Bool {
  before.sent.is_prefix_of(@sent)
}

pub spec fn Transcript.since(self, before: Transcript) -> [u8] {
  @sent[min(before.sent.size, @sent.size)..]
}
