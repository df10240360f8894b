// The fonts that are on offer at one moment.
import ./font { Font, Name }
import ./pattern { Pattern }

// The protocol lets a server group its fonts in catalogues, and requires one that has them all.
pub const only_name: Name = concat(["all"])

pub data Entry { key: Text, font: Frozen<Font> }

// The entries are sorted by key, and no two have the same one.
pub type Offer { entries: List<Entry> = [] }

// Takes the fonts by their `pattern.key_of`.
pub fn Offer.of(fonts: Map<Text, Frozen<Font>>) -> Offer {
  claim result.holds_just(fonts)

  var entries = fonts.map((key, font) => Entry { key, font })
  entries.sort_by(entry => entry.key[..])
  Offer { entries }
}

pub spec fn Offer.holds_just(self, fonts: Map<Text, Frozen<Font>>) -> Bool {
  (every entry in @entries {
    fonts.get(entry.key) is some(font) and identical(font, entry.font)
  })
    and every key, _ in fonts {
      any entry in @entries { entry.key == key }
    }
}

// Returns the first `limit` fonts whose names match.
pub fn Offer.find(self, wanted: Pattern, limit: Int) -> List<Frozen<Font>> {
  spec matching = @entries.filter(entry => wanted.matches(entry.key))
  claim result.size == min(matching.size, max(limit, 0))
  claim every i, font in result { identical(font, matching[i].font) }

  var found = List<Frozen<Font>>()
  for entry in @entries {
    if found.size >= limit { break }
    if wanted.matches(entry.key) { found.push(entry.font) }
  }

  found
}

pub spec fn Offer.first_match(self, wanted: Pattern) -> Frozen<Font>? {
  @entries.filter(entry => wanted.matches(entry.key)).first()?.font
}
