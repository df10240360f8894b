// A font file's short name is its name without the final `.bdf`.
import ./pattern

// Returns the short name's `pattern.key_of`, or none if the file has no short name.
pub fn key_of(file_name: Str) -> Text? {
  claim if result is some(key) { file_name.lower_ascii() == key + ".bdf" }

  lowered = file_name.lower_ascii()
  stem = try lowered.strip_suffix(".bdf")
  if pattern.is_plain(stem) { stem } else { none }
}

// The short names of some whole files, present or held. `shared` has those that more than one has.
pub data ShortNames { owned: Set<Text> = Set(), shared: Set<Text> = Set() }

pub fn ShortNames.add(edit self, file_name: Str) {
  key = key_of(file_name) else return
  if not @owned.add(key) { @shared.add(key) }
}
