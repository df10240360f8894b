// The fonts that are on offer at one moment.
import io
import ./font { Font }
import ./pattern { Pattern }

// A whole file's font. `key` is its name's `pattern.key_of`, and `stat` tells it from other drafts.
pub data Entry { key: Text, file_name: Text, stat: io.Stat, font: Frozen<Font> }

// The entries are sorted by key, and no two have the same one.
pub type Offer { pub readonly entries: List<Frozen<Entry>> = [] }

// Takes the fonts by their keys.
pub fn Offer.of(fonts: Map<Text, Frozen<Entry>>) -> Offer {
  proved require every key, entry in fonts { entry.key == key }
  claim result.holds_just(fonts)

  var entries = fonts.values()
  entries.sort_by(entry => entry.key[..])
  Offer { entries }
}

pub spec fn Offer.holds_just(self, fonts: Map<Text, Frozen<Entry>>) -> Bool {
  (every entry in @entries {
    fonts.get(entry.key) is some(given) and identical(given, entry)
  })
    and every key, _ in fonts {
      any entry in @entries { entry.key == key }
    }
}

// Whether this has each of `other`'s fonts, in the same draft. Both are in the same order.
pub fn Offer.has_all(self, other: Offer) -> Bool {
  var found = 0
  for entry in @entries {
    next = other.entries.get(found) else break
    if next.stat == entry.stat and next.key == entry.key { found += 1 }
  }

  found == other.entries.size
}

// Returns the first `limit` fonts whose names match.
pub fn Offer.find(self, wanted: Pattern, limit: Int) -> List<Frozen<Font>> {
  spec matching = @entries.filter(entry => wanted.matches(entry.key))
  claim result.size == min(matching.size, max(limit, 0))
  claim every i, font in result { identical(font, matching[i].font) }

  var found = List<Frozen<Font>>()
  for entry in @entries {
    if found.size >= limit { break }
    if wanted.matches(entry.key) { found.push(entry.font) }
  }

  found
}

pub spec fn Offer.first_match(self, wanted: Pattern) -> Frozen<Font>? {
  @entries.filter(entry => wanted.matches(entry.key)).first()?.font
}
