// The catalogues that one client has chosen, in order.
import ./catalogue { Catalogue }
import ./font { Font, Name }
import ./library { Library }
import ./offer { Offer }
import ./pattern { Pattern }

pub type Choice {
  pub readonly names: List<Name>,  // as they were sent
  pub readonly keys: List<Text>,   // without repeats
}

pub fn Choice.new() -> Choice {
  Choice { names: [concat([library.top])], keys: [library.top] }
}

// Returns none if a name isn't a catalogue's.
pub fn Choice.of(sent: [List<u8>], shelved: Library) -> Choice? {
  // The keys are just those of the names that were sent, or else `top`.
  claim if result is some(choice) {
    every key: Text {
      choice.keys.has(key)
        == if sent.is_empty() {
          key == "top"
        } else {
          any name in sent { pattern.key_of(name) == key }
        }
    }
  }

  if sent.is_empty() { return Choice() }

  var names = List<Name>(), keys = List<Text>()
  for name in sent {
    key = pattern.key_of(name)
    if key != library.all and not shelved.catalogues.has(key) { return none }
    names.push(try Name.of(name))
    keys.push_unique(key)
  }

  Choice { names, keys }
}

// Returns the fonts that the client can list and open.
pub fn Choice.offer_in(self, shelved: Library) -> Frozen<Offer> {
  catalogue.merge(@catalogues_in(shelved))
}

// Returns the first font on offer that `name` matches, or else the one that has it as a short name.
// No short name has a `*` or a `?`.
pub fn Choice.font_named(self, name: [u8], shelved: Library) -> Frozen<Font>? {
  // No short name takes the place of a font that matches.
  claim if @offer_in(shelved).first_match(Pattern(name)) is some(first) {
    result is some(font) and identical(font, first)
  }

  // Any other is from a file with that short name, and follows the same rules as a listed font.
  spec chosen = @catalogues_in(shelved)
  claim if @offer_in(shelved).first_match(Pattern(name)) is none {
    match catalogue.find_by_short_name(chosen, pattern.key_of(name)) {
      some(entry) => result is some(font)
        and identical(font, entry.font)
        and entry.file_name.lower_ascii() == pattern.key_of(name) + ".bdf"
        and catalogue.is_offered(entry, chosen)
      none => result is none
    }
  }

  if @offer_in(shelved).find(Pattern(name), 1) is [font] { return font }
  catalogue.find_by_short_name(@catalogues_in(shelved), pattern.key_of(name))?.font
}

// One that has gone is left out. One that `all` repeats has nothing to add the second time.
fn Choice.catalogues_in(self, shelved: Library) -> List<Frozen<Catalogue>> {
  @keys_in(shelved).filter_map(key => shelved.catalogues.get(key))
}

fn Choice.keys_in(self, shelved: Library) -> List<Text> {
  at = @keys.find(library.all) else return @keys
  @keys[..at] + shelved.keys_of_all() + @keys[at + 1..]
}

// However two libraries differ in the catalogues that a client hasn't chosen, it gets the same
// fonts.
pub proof fn others_change_nothing(choice: Choice, one: Library, another: Library, name: [u8]) {
  require not choice.keys.has("all")
  require every key in choice.keys {
    identical(one.catalogues.get(key), another.catalogues.get(key))
  }

  claim identical(choice.offer_in(one), choice.offer_in(another))
  claim identical(choice.font_named(name, one), choice.font_named(name, another))

  same_lookups(choice.keys, one.catalogues, another.catalogues)
}

proof fn same_lookups(
  keys: [Text],
  one: Map<Text, Frozen<Catalogue>>,
  another: Map<Text, Frozen<Catalogue>>,
) {
  require every key in keys { identical(one.get(key), another.get(key)) }
  claim identical(keys.filter_map(key => one.get(key)), keys.filter_map(key => another.get(key)))

  if not keys.is_empty() { same_lookups(keys[..keys.size - 1], one, another) }
}
