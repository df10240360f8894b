// The offer that all connections share. It's only ever replaced whole.
import tasks
import ./offer { Offer }

pub shared port Fonts = Shelf { current, edition, replace }

pub const replaced: tasks.Notify = tasks.Notify.new()

pub type Shelf { offer: Frozen<Offer>, replacements: Int = 0 }

pub fn Shelf.new() -> Shelf { Shelf { offer: Frozen.of(Offer.of(Map())) } }

pub fn Shelf.current(self) -> Frozen<Offer> { @offer }

pub fn Shelf.edition(self) -> Int { @replacements }

pub fn Shelf.replace(edit self, take next: Frozen<Offer>) {
  @offer = next
  @replacements += 1
  replaced.wake_all()
}
