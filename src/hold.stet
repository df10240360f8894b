// A file that goes from a catalogue may be partway through a save, a rename or a move. So for a
// while, whatever it kept from clients stays kept from them.
import ./short_name { ShortNames }

const hold_time = 2s

// One file that has gone. It has no `key` if it wasn't read whole.
pub data Hold {
  file_name: Text,
  key: Text?,
  shares_key: Bool,
  shares_short_name: Bool,
  since: MonotonicTime,
}

// `caught_up_to` is a time by which every file that had been saved has now been read. Going by
// that, and not by the present, a hold lasts for however long the reading takes.
pub fn Hold.is_over(self, caught_up_to: MonotonicTime) -> Bool {
  caught_up_to - @since >= hold_time
}

// All that a catalogue's holds keep from clients.
pub data Held {
  sole_keys: Set<Text> = Set(),    // of the FONT names that no other file had
  shared_keys: Set<Text> = Set(),  // of those that another file had too
  unusable_files: Set<Text> = Set(),
  short_names: ShortNames = ShortNames {},
}

pub fn Held.of(holds: [Hold]) -> Held {
  var held = Held {}
  for each in holds {
    key = each.key else {
      held.unusable_files.add(each.file_name)
      continue
    }

    if each.shares_key { held.shared_keys.add(key) } else { held.sole_keys.add(key) }
    short = short_name.key_of(each.file_name) else continue
    held.short_names.owned.add(short)
    if each.shares_short_name { held.short_names.shared.add(short) }
  }

  held
}

// The names of the whole files that have each FONT name and each short name.
pub data Owners {
  by_key: Map<Text, Set<Text>> = Map(),
  by_short_name: Map<Text, Set<Text>> = Map(),
}

pub fn Owners.add(edit self, file_name: Str, key: Str) {
  @by_key.get_or_insert(key, Set()).add(file_name)
  short = short_name.key_of(file_name) else return
  @by_short_name.get_or_insert(short, Set()).add(file_name)
}

// A file that has a `key` has to have been added.
pub fn Owners.hold_for(self, file_name: Str, key: Text?, since: MonotonicTime) -> Hold {
  shares_key = key is some(own) and @by_key[own].size > 1
  shares_short_name = key is not none
    and short_name.key_of(file_name) is some(short)
    and @by_short_name[short].size > 1
  Hold { file_name, key, shares_key, shares_short_name, since }
}
