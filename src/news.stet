// What has changed for one client. Each connection compares the shelf with what it last saw there,
// so nothing piles up for a slow one.
import ./library { Library }
import ./reply { Topic }
import ./session { Session }
import ./shelf { Fonts }

// Something that's replaced counts as both.
pub data Change { added: Bool = false, removed: Bool = false }

pub fn Change.is_nothing(self) -> Bool { not @added and not @removed }

// The Changes are what the client has yet to be told.
pub type News {
  pub readonly edition: Int,
  pub readonly seen: Frozen<Library>,
  catalogues: Change = Change {},
  fonts: Change = Change {},
}

pub fn News.new() -> News { News { edition: Fonts.edition(), seen: Fonts.current() } }

// Looks at the shelf, and notes the changes that `client` wants to hear about. Both sides are seen
// through its present choice, so choosing is never a change.
pub fn News.catch_up(edit self, client: Session) {
  if Fonts.edition() == @edition { return }
  @edition = Fonts.edition()
  earlier = replace(edit @seen, Fonts.current())

  if client.wants_events(:catalogues) {
    if not earlier.has_all_names(@seen.value) { @catalogues.added = true }
    if not @seen.has_all_names(earlier.value) { @catalogues.removed = true }
  }

  if client.wants_events(:fonts) {
    (before, after) = (client.choice.offer_in(earlier.value), client.choice.offer_in(@seen.value))
    if not before.has_all(after.value) { @fonts.added = true }
    if not after.has_all(before.value) { @fonts.removed = true }
  }
}

pub fn News.take_change(edit self, topic: Topic) -> Change {
  match topic {
    :catalogues => replace(edit @catalogues, Change {})
    :fonts => replace(edit @fonts, Change {})
  }
}
