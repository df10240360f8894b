// The fonts of one folder at one moment.
import ./font { Name }
import ./offer { Offer }

pub data Catalogue { name: Name, fonts: Frozen<Offer> }

pub fn Catalogue.empty(take name: Name) -> Catalogue {
  Catalogue { name, fonts: Frozen.of(Offer.of(Map())) }
}
