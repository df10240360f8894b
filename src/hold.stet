// A file that goes from a catalogue may be partway through a save, a rename or a move. So for a
// while, whatever it kept from clients stays kept from them.
import ./kept_names { KeptNames }
import ./short_name

const hold_time = 2s

// One file that has gone.
pub data Hold { file_name: Text, kept: KeptNames, since: MonotonicTime }

// Whether the FONT names that are hidden in later catalogues are just the shared and awaited ones.
pub spec fn covers_its_keys(held: KeptNames) -> Bool {
  every key: Text {
    held.cover.owned_keys.has(key) == (held.shared_keys.has(key) or held.awaited_keys.has(key))
  }
}

// `caught_up_to` is a time by which every file that had been saved has now been read. Going by
// that, and not by the present, a hold lasts for however long the reading takes.
pub fn Hold.is_over(self, caught_up_to: MonotonicTime) -> Bool {
  caught_up_to - @since >= hold_time
}

// The names of the whole files that have each FONT name and each short name.
pub data Owners {
  by_key: Map<Text, Set<Text>> = Map(),
  by_short_name: Map<Text, Set<Text>> = Map(),
}

pub fn Owners.add(edit self, file_name: Str, key: Str) {
  @by_key.get_or_insert(key, Set()).add(file_name)
  short = short_name.key_of(file_name) else return
  @by_short_name.get_or_insert(short, Set()).add(file_name)
}

// Returns what a file that has gone holds. If it was whole, it has a `key`, and has to have been
// added.
pub fn Owners.held_by(self, file_name: Str, key: Text?) -> KeptNames {
  claim covers_its_keys(result)

  var kept = KeptNames {}
  own = key else {
    kept.cover.unusable_files.add(file_name)
    return kept
  }

  kept.cover.owned_keys.add(own)
  if @by_key[own].size > 1 { kept.shared_keys.add(own) } else { kept.awaited_keys.add(own) }

  short = short_name.key_of(file_name) else return kept
  kept.short_names.owned.add(short)
  if @by_short_name[short].size > 1 { kept.short_names.shared.add(short) }
  kept
}
