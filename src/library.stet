// All the catalogues at one moment.
import ./catalogue { Catalogue }
import ./font { Name }
import ./pattern { Pattern }

// These two are their own keys.
pub const all = "all"  // The protocol requires a catalogue that has all the others' fonts.
pub const top = "top"  // The files that are directly in the fonts folder.

// The Maps are by `pattern.key_of` a catalogue's name.
pub type Library {
  pub readonly catalogues: Map<Text, Frozen<Catalogue>>,
  names: Map<Text, Name>,  // as they're listed
}

pub fn Library.of(take catalogues: Map<Text, Frozen<Catalogue>>) -> Library {
  claim identical(result.catalogues, old catalogues)

  var names: List<(Text, Name)> = catalogues.map((key, each) => (key, each.name))
  names.push((all, concat([all])))
  names.sort()
  Library { catalogues, names: Map.of_pairs(names) }
}

// Returns the first `limit` names of catalogues that match.
pub fn Library.find(self, wanted: Pattern, limit: Size) -> List<Name> {
  var found = @names.filter((key, _) => wanted.matches(key)).values()
  found.truncate(limit)
  found
}

// Returns what `all` stands for, which is `top` and then the folders as they're listed.
pub fn Library.keys_of_all(self) -> List<Text> {
  var keys: List<Text> = [top]
  keys.append(@names.keys().filter(key => key != all and key != top))
  keys
}

// Whether this lists each of `other`'s catalogues, with the same spelling.
pub fn Library.has_all_names(self, other: Library) -> Bool {
  other.names.all((key, name) => @names.get(key) == name)
}
