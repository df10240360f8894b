// The library that all connections share. It's only ever replaced whole.
import tasks
import ./library { Library }

pub shared port Fonts = Shelf { current, edition, replace }

pub const replaced: tasks.Notify = tasks.Notify.new()

pub type Shelf { library: Frozen<Library>, replacements: Int = 0 }

pub fn Shelf.new() -> Shelf { Shelf { library: Frozen.of(Library.of(Map())) } }

pub fn Shelf.current(self) -> Frozen<Library> { @library }

pub fn Shelf.edition(self) -> Int { @replacements }

pub fn Shelf.replace(edit self, take next: Frozen<Library>) {
  @library = next
  @replacements += 1
  replaced.wake_all()
}
