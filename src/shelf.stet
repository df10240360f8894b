// The catalogue that all connections share. It's only ever replaced whole.
import ./catalogue { Catalogue }

pub shared port Fonts = Shelf { current, replace }

pub type Shelf { catalogue: Frozen<Catalogue> }

pub fn Shelf.new() -> Shelf { Shelf { catalogue: Frozen.of(Catalogue.of(Map())) } }

pub fn Shelf.current(self) -> Frozen<Catalogue> { @catalogue }

pub fn Shelf.replace(edit self, take next: Frozen<Catalogue>) { @catalogue = next }
