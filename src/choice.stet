// The catalogues that one client has chosen, in order.
import ./catalogue { Catalogue }
import ./font { Name }
import ./library { Library }
import ./offer { Offer }
import ./pattern

pub type Choice {
  pub readonly names: List<Name>,  // as they were sent
  pub readonly keys: List<Text>,   // without repeats
}

pub fn Choice.new() -> Choice {
  Choice { names: [concat([library.top])], keys: [library.top] }
}

// Returns none if a name isn't a catalogue's.
pub fn Choice.of(sent: [List<u8>], shelved: Library) -> Choice? {
  if sent.is_empty() { return Choice() }

  var names = List<Name>(), keys = List<Text>()
  for name in sent {
    key = pattern.key_of(name)
    if key != library.all and not shelved.catalogues.has(key) { return none }
    names.push(try Name.of(name))
    keys.push_unique(key)
  }

  Choice { names, keys }
}

// Returns the fonts that the client can list and open.
pub fn Choice.offer_in(self, shelved: Library) -> Frozen<Offer> {
  catalogue.merge(@catalogues_in(shelved))
}

// One that has gone is left out. One that `all` repeats has nothing to add the second time.
fn Choice.catalogues_in(self, shelved: Library) -> List<Frozen<Catalogue>> {
  @keys
    .flat_map(key => if key == library.all { shelved.keys_of_all() } else { [key] })
    .filter_map(key => shelved.catalogues.get(key))
}
