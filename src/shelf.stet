// The offer that all connections share. It's only ever replaced whole.
import tasks
import ./offer { Offer }

pub shared port Fonts = Shelf { current, edition, replace }

pub const replaced: tasks.Notify = tasks.Notify.new()

// A font that's redrawn counts as both.
pub data Change { added: Bool, removed: Bool }

pub fn Change.is_nothing(self) -> Bool { not @added and not @removed }

// How many times fonts have been added and removed. Each connection compares this with the last
// that it saw, so nothing piles up for a slow one.
pub type Edition { additions: Int = 0, removals: Int = 0 }

pub fn Edition.change_since(self, earlier: Edition) -> Change {
  Change { added: @additions != earlier.additions, removed: @removals != earlier.removals }
}

pub type Shelf { offer: Frozen<Offer>, history: Edition = Edition {} }

pub fn Shelf.new() -> Shelf { Shelf { offer: Frozen.of(Offer.of(Map())) } }

pub fn Shelf.current(self) -> Frozen<Offer> { @offer }

pub fn Shelf.edition(self) -> Edition { @history }

pub fn Shelf.replace(edit self, take next: Frozen<Offer>, change: Change) {
  @offer = next
  if change.added { @history.additions += 1 }
  if change.removed { @history.removals += 1 }
  replaced.wake_all()
}
