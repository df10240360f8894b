// A folder's font files as one scan left them, and the names that they keep from clients.
import io
import ./kept_names { Cover, KeptNames }
import ./reading { Reading }
import ./short_name { ShortNames }

// The Maps are by file name. A file's reading is older than its sighting while it waits to settle.
pub data Snapshot {
  began: MonotonicTime? = none,  // when the scan began, if there has been one
  file_names: List<Text> = [],   // of all the font files, even a link that leads nowhere
  sightings: Map<Text, io.Stat> = Map(),
  readings: Map<Text, Reading> = Map(),
}

// Returns the key of a file's FONT name, if the file was read whole.
pub fn Snapshot.key_of(self, name: Str) -> Text? {
  if @readings.get(name)?.outcome is some(:parsed(entry)) { entry.key } else { none }
}

// Whether the file is waiting to be read. One that couldn't be read isn't.
pub fn Snapshot.is_waiting_to_read(self, name: Str) -> Bool {
  stat = @sightings.get(name) else return false
  latest = @readings.get(name) else return true
  latest.stat is some(last_read) and last_read != stat
}

// Pairs each whole file that shares its font's name with another that has it.
pub fn Snapshot.namesakes(self) -> Map<Text, Text> {
  claim @are_namesakes(result)

  var first_files = Map<Text, Text>(), namesakes = Map<Text, Text>()
  for name, reading in @readings {
    invariant every key, first in first_files {
      not _rest.has(first) and @readings.get(first) is some(each) and each.outcome.has_key(key)
    }

    invariant every file, other in namesakes {
      file != other
        and @readings.get(file)?.outcome is some(:parsed(entry))
        and @readings.get(other) is some(each)
        and each.outcome.has_key(entry.key)
    }

    invariant every file, each in @readings {
      if not _rest.has(file) and each.outcome is :parsed(entry) {
        first_files.get(entry.key) is some(first)
          and (first == file or (namesakes.has(file) and namesakes.has(first)))
      }
    }

    :parsed(entry) = reading.outcome else continue
    if first_files.get(entry.key) is some(first) {
      namesakes[name] = first
      namesakes[first] = name
    } else {
      first_files[entry.key] = name
    }
  }

  namesakes
}

// Returns the names that these files keep from clients, along with those that are `held`.
pub fn Snapshot.kept_names(self, namesakes: Map<Text, Text>, held: KeptNames) -> KeptNames {
  proved require @are_namesakes(namesakes)
  claim @keeps_just(result, held)

  var kept = KeptNames {
    cover: @cover(),
    shared_keys: @shared_keys(namesakes),
    short_names: @short_names(),
  }

  kept.add_all(held)
  kept
}

fn Snapshot.cover(self) -> Cover {
  claim every key: Text { result.owned_keys.has(key) == @has_whole_file(key) }
  claim every name: Text { result.unusable_files.has(name) == @is_unusable(name) }

  var owned_keys = Set<Text>()
  for _, reading in @readings {
    if reading.outcome is :parsed(entry) { owned_keys.add(entry.key) }
  }

  unusable = @file_names.filter(name => @readings.get(name)?.outcome is not some(:parsed(_)))
  Cover { owned_keys, unusable_files: Set.of(unusable) }
}

fn Snapshot.shared_keys(self, namesakes: Map<Text, Text>) -> Set<Text> {
  proved require @are_namesakes(namesakes)
  claim every key: Text { result.has(key) == @is_shared(key) }

  var keys = Set<Text>()
  for name, _ in namesakes {
    invariant every key in keys { @is_shared(key) }
    invariant every file, each in @readings {
      if namesakes.has(file) and not _rest.has(file) and each.outcome is :parsed(entry) {
        keys.has(entry.key)
      }
    }

    if @key_of(name) is some(key) { keys.add(key) }
  }

  keys
}

fn Snapshot.short_names(self) -> ShortNames {
  claim every key: Text { result.owned.has(key) == @has_short_name(key) }
  claim every key: Text { result.shared.has(key) == @is_short_name_shared(key) }

  var names = ShortNames {}
  for name, reading in @readings {
    invariant every key: Text {
      names.owned.has(key)
        == any file, each in @readings { not _rest.has(file) and each.has_short_name(file, key) }
    }

    invariant every key in names.shared { @is_short_name_shared(key) }
    invariant every key: Text {
      every file, each in @readings {
        every other, twin in @readings {
          if file != other
              and not _rest.has(file)
              and not _rest.has(other)
              and each.has_short_name(file, key)
              and twin.has_short_name(other, key) {
            names.shared.has(key)
          }
        }
      }
    }

    if reading.outcome is :parsed(_) { names.add(name) }
  }

  names
}

// Whether no whole file other than `name` has this key.
pub spec fn Snapshot.is_alone(self, name: Text, key: Text) -> Bool {
  every other, reading in @readings { other == name or not reading.outcome.has_key(key) }
}

spec fn Snapshot.has_whole_file(self, key: Text) -> Bool {
  any _, reading in @readings { reading.outcome.has_key(key) }
}

pub spec fn Snapshot.is_shared(self, key: Text) -> Bool {
  any name, reading in @readings { reading.outcome.has_key(key) and not @is_alone(name, key) }
}

spec fn Snapshot.has_short_name(self, key: Text) -> Bool {
  any name, reading in @readings { reading.has_short_name(name, key) }
}

// Whether `kept` has just the names that these files keep from clients, and those that are `held`.
pub spec fn Snapshot.keeps_just(self, kept: KeptNames, held: KeptNames) -> Bool {
  (every key: Text {
    kept.cover.owned_keys.has(key) == (held.cover.owned_keys.has(key) or @has_whole_file(key))
      and kept.shared_keys.has(key) == (held.shared_keys.has(key) or @is_shared(key))
      and kept.awaited_keys.has(key) == held.awaited_keys.has(key)
  })
    and (every key: Text {
      kept.short_names.owned.has(key) == (held.short_names.owned.has(key) or @has_short_name(key))
        and kept.short_names.shared.has(key)
          == (held.short_names.shared.has(key) or @is_short_name_shared(key))
    })
    and every name: Text {
      kept.cover.unusable_files.has(name)
        == (held.cover.unusable_files.has(name) or @is_unusable(name))
    }
}

spec fn Snapshot.is_unusable(self, name: Text) -> Bool {
  @file_names.has(name) and @readings.get(name)?.outcome is not some(:parsed(_))
}

// Whether the whole files in `namesakes` are just those that share a FONT name.
pub spec fn Snapshot.are_namesakes(self, namesakes: Map<Text, Text>) -> Bool {
  every name, reading in @readings {
    if reading.outcome is :parsed(entry) { namesakes.has(name) == not @is_alone(name, entry.key) }
  }
}

spec fn Snapshot.is_short_name_shared(self, key: Text) -> Bool {
  any name, reading in @readings {
    reading.has_short_name(name, key)
      and any other, each in @readings { other != name and each.has_short_name(other, key) }
  }
}
