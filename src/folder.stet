// Keeps a catalogue in step with its folder of font files.
import io
import ./catalogue { Catalogue }
import ./font { Name }
import ./hold { Holds }
import ./offer { Entry, Offer }
import ./reading { Outcome }
import ./scanner { Scan, Scanner }
import ./snapshot { Snapshot }

pub type Folder {
  scanner: Scanner,
  holds: Holds = Holds(),
  pub readonly catalogue: Frozen<Catalogue>,
  problems: Map<Text, Text> = Map(),  // why each file isn't served, as the log has said
  served: Set<Int> = Set(),  // the numbers of the readings in the catalogue
  shelved: ProofOnly<Map<Text, Frozen<Entry>>> = proof_only(Map()),  // the last fonts put there
}
  // A reading's number stands for its outcome, so the catalogue isn't stale while `served` is
  // right.
  claim are_numbered(@shelved, @served, @scanner.history)
  claim @catalogue.fonts.holds_just(@shelved)
  claim every method except [publish] { identical(@catalogue, old @catalogue) }

// Whether `fonts` are just the ones that the readings with these numbers gave.
spec fn are_numbered(
  fonts: Map<Text, Frozen<Entry>>,
  numbers: Set<Int>,
  history: [Outcome],
) -> Bool {
  (every number in numbers {
    1 <= number <= history.size
      and history[number - 1] is :parsed(entry)
      and fonts.get(entry.key) is some(found)
      and identical(found, entry)
  })
    and every key, entry in fonts {
      any number in numbers {
        history.get(number - 1) is some(outcome) and outcome.is_font(key, entry)
      }
    }
}

proof fn numbers_decide_fonts(
  one: Map<Text, Frozen<Entry>>,
  another: Map<Text, Frozen<Entry>>,
  numbers: Set<Int>,
  history: [Outcome],
) {
  require are_numbered(one, numbers, history), are_numbered(another, numbers, history)
  claim every key: Text { identical(one.get(key), another.get(key)) }
}

// Whether each of `fonts` is from the only whole file that has its name, and each such file's name
// is among them unless it's one of `shared_keys`.
spec fn are_served_for(
  fonts: Map<Text, Frozen<Entry>>,
  files: Snapshot,
  shared_keys: Set<Text>,
) -> Bool {
  (every key, entry in fonts {
    any name, reading in files.readings {
      reading.outcome.is_font(key, entry) and files.is_alone(name, key)
    }
  })
    and every name, reading in files.readings {
      if reading.outcome is :parsed(entry) and files.is_alone(name, entry.key) {
        fonts.has(entry.key) or shared_keys.has(entry.key)
      }
    }
}

pub fn Folder.new(take path: Path, take name: Name, take prefix: Text) -> Folder {
  Folder { scanner: Scanner(path, prefix), catalogue: Frozen.of(Catalogue.empty(name)) }
}

// Looks at the folder again, as `Scanner.scan` says, and holds what the files that have gone kept
// from clients. Returns the names that aren't font files', which may be those of folders.
pub fn Folder.scan(edit self, must_settle: Bool) -> List<Text> {
  // It only fails if the folder can't be listed.
  claim if fails { io.list_names failed _ and identical(self, old self) }

  Scan { before, other_names } = @scanner.scan(must_settle)
  @holds.update(@scanner.path, before, @scanner.files)
  other_names
}

// What the log puts before the name of a file in this folder.
pub fn Folder.prefix(self) -> Str { @scanner.prefix }

// Puts the drafts that can be used in the catalogue, and logs each new reason why one can't. A file
// that has been broken is withdrawn, so that nobody proofs the version before it by mistake. So are
// files that share a name, since any of them could be a backup. Returns whether anything changed.
pub fn Folder.publish(edit self) -> Bool {
  // The catalogue has just the fonts that should be served.
  claim are_served_for(@shelved, @scanner.files, @catalogue.kept.shared_keys)
    and identical(@scanner.files, old @scanner.files)
  claim result or identical(@catalogue, old @catalogue)

  // It keeps from clients just what its files do, and what's held for those that have gone.
  claim @scanner.files.keeps_just(@catalogue.kept, @holds.kept)
    and identical(@holds.kept, old @holds.kept)

  // No backup takes the name of a draft that has gone and is held.
  claim every key in @holds.kept.shared_keys { not @shelved.has(key) }

  namesakes = @scanner.files.namesakes()
  kept = @scanner.files.kept_names(namesakes, @holds.kept)
  shared_keys = kept.shared_keys
  var fonts = Map<Text, Frozen<Entry>>(), served = Set<Int>(), problems = Map<Text, Text>()
  for name, reading in @scanner.files.readings {
    invariant are_numbered(fonts, served, @scanner.history)
    invariant every key in @holds.kept.shared_keys { shared_keys.has(key) and not fonts.has(key) }
    invariant every key in shared_keys {
      @scanner.files.is_shared(key) or @holds.kept.shared_keys.has(key)
    }

    invariant every key, entry in fonts {
      any other, each in @scanner.files.readings {
        not _rest.has(other)
          and each.outcome.is_font(key, entry)
          and @scanner.files.is_alone(other, key)
      }
    }

    invariant every other, each in @scanner.files.readings {
      _rest.has(other)
        or (if each.outcome is :parsed(entry) and @scanner.files.is_alone(other, entry.key) {
          fonts.has(entry.key) or shared_keys.has(entry.key)
        })
    }

    match reading.outcome {
      :unusable(reason) => problems[name] = reason
      :parsed(entry) if namesakes.get(name) is some(other) => {
        problems[name] = "{@scanner.label(other)} has the same FONT name"
      }
      :parsed(entry) if shared_keys.has(entry.key) => {}
      :parsed(entry) => {
        fonts[entry.key] = entry
        served.add(reading.number)
        if not @served.has(reading.number) { Log.line("serving {@scanner.label(name)}") }
      }
    }
  }

  prove are_served_for(fonts, @scanner.files, shared_keys)
  prove if served == @served {
    are_served_for(@shelved, @scanner.files, shared_keys)
      and every key in @holds.kept.shared_keys { not @shelved.has(key) }
  } by {
    numbers_decide_fonts(fonts, @shelved, served, @scanner.history)
  }

  for name, reason in problems {
    if @problems.get(name) != reason { Log.line("not serving {@scanner.label(name)}: {reason}") }
  }

  has_changed = served != @served or kept != @catalogue.kept
  if has_changed {
    offered = Frozen.of(Offer.of(fonts))
    @catalogue = Frozen.of(Catalogue { name: copy @catalogue.name, fonts: offered, kept })
    @shelved = proof_only(fonts)
  }

  @served = served
  @problems = problems
  has_changed
}
