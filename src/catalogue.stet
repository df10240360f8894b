// The fonts of one folder at one moment, and which of them a client gets from several.
import ./font { Name }
import ./offer { Entry, Offer }

pub data Catalogue {
  name: Name,
  fonts: Frozen<Offer>,
  owned_keys: Set<Text> = Set(),  // of the names that its whole files have, even if they share one
  unusable_files: Set<Text> = Set(),  // those that are broken, unreadable or not yet read
}

pub fn Catalogue.empty(take name: Name) -> Catalogue {
  Catalogue { name, fonts: Frozen.of(Offer.of(Map())) }
}

// A name belongs to the first of `chosen` that owns it, even if that has no font to give for it.
// And a file that can't be used hides its namesakes in later catalogues, which may be older rounds.
pub fn merge(chosen: [Frozen<Catalogue>]) -> Frozen<Offer> {
  if chosen is [only] { return only.fonts }

  var fonts = Map<Text, Frozen<Entry>>(), owned_keys = Set<Text>(), unusable_files = Set<Text>()
  for each in chosen {
    for entry in each.fonts.entries {
      if owned_keys.has(entry.key) or unusable_files.has(entry.file_name) { continue }
      fonts[entry.key] = entry
    }

    owned_keys.add_all(each.owned_keys)
    unusable_files.add_all(each.unusable_files)
  }

  Frozen.of(Offer.of(fonts))
}
