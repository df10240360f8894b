// The names by which files keep fonts from clients. A catalogue keeps those of the files that it
// has (src/snapshot.stet), along with those of the files that have just gone (src/hold.stet).
import ./offer { Entry }
import ./short_name { ShortNames }

// A key is the `pattern.key_of` a FONT name.
pub data KeptNames {
  cover: Cover = Cover {},
  shared_keys: Set<Text> = Set(),   // Several whole files have these, so none of them is served.
  awaited_keys: Set<Text> = Set(),  // Their only files may be back, so no short name stands in.
  short_names: ShortNames = ShortNames {},
}

pub fn KeptNames.add_all(edit self, other: KeptNames) {
  @cover.add_all(other.cover)
  @shared_keys.add_all(other.shared_keys)
  @awaited_keys.add_all(other.awaited_keys)
  @short_names.owned.add_all(other.short_names.owned)
  @short_names.shared.add_all(other.short_names.shared)
}

// The names that hide fonts in later catalogues, which may be older rounds.
pub data Cover {
  owned_keys: Set<Text> = Set(),      // of the whole files, present or held, even if they share one
  unusable_files: Set<Text> = Set(),  // the broken, unreadable or unread files, present or held
}

pub fn Cover.hides(self, later: Entry) -> Bool {
  @owned_keys.has(later.key) or @unusable_files.has(later.file_name)
}

pub fn Cover.add_all(edit self, other: Cover) {
  @owned_keys.add_all(other.owned_keys)
  @unusable_files.add_all(other.unusable_files)
}
