// Picks the fonts that a catalogue serves from its folder's files.
import ./offer { Entry }
import ./reading { Outcome }
import ./scanner { Scanner }
import ./snapshot { Snapshot }

// The fonts by their keys, and the numbers of the readings that gave them. Two lineups of one
// folder can be compared by their numbers alone.
pub data Lineup { fonts: Map<Text, Frozen<Entry>> = Map(), numbers: Set<Int> = Set() }

// A file that has been broken gives no font, so that nobody proofs the version before it by
// mistake. Nor do files that share a name, since any of them could be a backup.
pub fn Lineup.of(source: Scanner, shared_keys: Set<Text>) -> Lineup {
  proved require every key: Text {
    if source.files.is_shared(key) { shared_keys.has(key) }
  }

  claim result.is_right_for(source.files, shared_keys) and result.is_numbered_by(source.history)

  var picked = Lineup {}
  for _, reading in source.files.readings {
    invariant picked.is_numbered_by(source.history)
    invariant every key in shared_keys { not picked.fonts.has(key) }
    invariant every key, entry in picked.fonts {
      any name, each in source.files.readings {
        not _rest.has(name)
          and each.outcome.is_font(key, entry)
          and source.files.is_alone(name, key)
      }
    }

    invariant every name, each in source.files.readings {
      if not _rest.has(name) and each.outcome is :parsed(entry) {
        picked.fonts.has(entry.key) or shared_keys.has(entry.key)
      }
    }

    :parsed(entry) = reading.outcome else continue
    if shared_keys.has(entry.key) { continue }
    picked.fonts[entry.key] = entry
    picked.numbers.add(reading.number)
  }

  picked
}

// Whether each font is from the only whole file that has its name, and each whole file's name is
// among them just if it isn't one of `shared_keys`.
pub spec fn Lineup.is_right_for(self, files: Snapshot, shared_keys: Set<Text>) -> Bool {
  (every key, entry in @fonts {
    any name, reading in files.readings {
      reading.outcome.is_font(key, entry) and files.is_alone(name, key)
    }
  })
    and every _, reading in files.readings {
      if reading.outcome is :parsed(entry) { @fonts.has(entry.key) != shared_keys.has(entry.key) }
    }
}

// Whether the fonts are just the ones that the readings with these numbers gave.
pub spec fn Lineup.is_numbered_by(self, history: [Outcome]) -> Bool {
  (every number in @numbers {
    1 <= number <= history.size
      and history[number - 1] is :parsed(entry)
      and @fonts.get(entry.key) is some(found)
      and identical(found, entry)
  })
    and every key, entry in @fonts {
      any number in @numbers {
        history.get(number - 1) is some(outcome) and outcome.is_font(key, entry)
      }
    }
}

pub proof fn numbers_decide_fonts(one: Lineup, another: Lineup, history: [Outcome]) {
  require one.is_numbered_by(history), another.is_numbered_by(history)
  require one.numbers == another.numbers
  claim every key: Text { identical(one.fonts.get(key), another.fonts.get(key)) }
}
