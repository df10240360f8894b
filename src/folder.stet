// Keeps a catalogue in step with its folder of font files.
import cores
import io
import tasks
import ./bdf
import ./catalogue { Catalogue }
import ./font { Name }
import ./hold { Holds }
import ./link
import ./offer { Entry, Offer }
import ./pattern
import ./reading { Outcome, Reading, is_recorded }
import ./snapshot { Snapshot }

const max_file_size = 64 << 20  // That's 1 KiB for each code that the protocol has.

// The Maps are by file name, and are as the last scan left them.
pub type Folder {
  path: Path,
  pub readonly prefix: Text,  // what the log puts before a file's name
  pub readonly catalogue: Frozen<Catalogue>,
  files: Snapshot = Snapshot {},
  problems: Map<Text, Text> = Map(),
  served: Set<Int> = Set(),  // the numbers of the readings in the catalogue
  holds: Holds = Holds(),
  reading_count: Int = 0,
  history: ProofOnly<List<Outcome>> = proof_only([]),                // of each reading
  shelved: ProofOnly<Map<Text, Frozen<Entry>>> = proof_only(Map()),  // the last fonts put there
}
  // A draft's number stands for its outcome, so the catalogue isn't stale while `served` is right.
  claim @history.size == @reading_count
  claim every _, reading in @files.readings { is_recorded(reading, @history) }
  claim are_numbered(@shelved, @served, @history)
  claim @catalogue.fonts.holds_just(@shelved)
  claim every name, reading in @files.readings { reading.outcome.is_from(name) }
  claim every method except [publish] { identical(@catalogue, old @catalogue) }

// Whether `fonts` are just the ones that the readings with these numbers gave.
spec fn are_numbered(
  fonts: Map<Text, Frozen<Entry>>,
  numbers: Set<Int>,
  history: [Outcome],
) -> Bool {
  (every number in numbers {
    1 <= number <= history.size
      and history[number - 1] is :parsed(entry)
      and fonts.get(entry.key) is some(found)
      and identical(found, entry)
  })
    and every key, entry in fonts {
      any number in numbers {
        history.get(number - 1) is some(outcome) and outcome.is_font(key, entry)
      }
    }
}

proof fn numbers_decide_fonts(
  one: Map<Text, Frozen<Entry>>,
  another: Map<Text, Frozen<Entry>>,
  numbers: Set<Int>,
  history: [Outcome],
) {
  require are_numbered(one, numbers, history), are_numbered(another, numbers, history)
  claim every key: Text { identical(one.get(key), another.get(key)) }
}

// Whether each of `fonts` is from the only whole file that has its name, and each such file's name
// is among them unless it's one of `shared_keys`.
spec fn are_served_for(
  fonts: Map<Text, Frozen<Entry>>,
  files: Snapshot,
  shared_keys: Set<Text>,
) -> Bool {
  (every key, entry in fonts {
    any name, reading in files.readings {
      reading.outcome.is_font(key, entry) and files.is_alone(name, key)
    }
  })
    and every name, reading in files.readings {
      if reading.outcome is :parsed(entry) and files.is_alone(name, entry.key) {
        fonts.has(entry.key) or shared_keys.has(entry.key)
      }
    }
}

pub fn Folder.new(take path: Path, take name: Name, take prefix: Text) -> Folder {
  Folder { path, prefix, catalogue: Frozen.of(Catalogue.empty(name)) }
}

// Reads the font files that have changed. If they `must_settle`, it only reads those that the last
// scan saw just as they are. Returns the other names, which may be those of folders.
pub fn Folder.scan(edit self, must_settle: Bool) -> List<Text> {
  // No file, whatever is wrong with it, stops the others from being read.
  claim if fails { io.list_names failed _ and identical(self, old self) }

  // A file's reading is the one that it had, unless it has just been read or is unusable.
  claim every name, reading in @files.readings {
    reading.outcome is :unusable(_)
      or ((old @files.readings).get(name) is some(earlier) and identical(earlier, reading))
      or any Folder.read_file(_, _, _, _) returned some(fresh) { identical(fresh, reading) }
  }

  began = Clock.monotonic()
  var sightings = Map<Text, io.Stat>(), readings = Map<Text, Reading>()
  var file_names = List<Text>(), others = List<Text>()
  for name in io.list_names(@path) {
    invariant every each, reading in readings {
      is_recorded(reading, @history) and reading.outcome.is_from(each)
    }

    invariant every each, reading in readings {
      reading.outcome is :unusable(_)
        or (@files.readings.get(each) is some(earlier) and identical(earlier, reading))
        or any Folder.read_file(_, _, _, _) returned some(fresh) { identical(fresh, reading) }
    }

    // Editors and file systems keep their own files under names that start with a dot.
    if name.starts_with(".") { continue }
    if not name.lower_ascii().ends_with(".bdf") {
      others.push(name)
      continue
    }

    _ = tasks.yield_now()
    file: Path = "{@path}/{name}"
    found = link.follow(file)
    if found is :folder {
      others.push(name)
      continue
    }

    file_names.push(name)
    if found is :unreachable(reason) { readings[name] = @record(none, :unusable(reason)) }
    :file(stat) = found else continue
    sightings[name] = stat

    // A file that changed since the last scan may still be being written, so it waits for the next.
    is_settled = not must_settle or @files.sightings.get(name) == stat
    is_due = is_settled and @files.readings.get(name)?.stat != stat
    if is_due and @read_file(name, file, stat) is some(latest) {
      readings[name] = latest
    } else if @files.readings.get(name) is some(earlier) {
      readings[name] = earlier
    }
  }

  files = Snapshot { began, file_names, sightings, readings }
  @holds.update(@path, @files, files)
  @files = files
  others
}

fn Folder.label(self, name: Str) -> Text { "{@prefix}{name}" }

// Returns none if the file has been moved or changed since `stat`, which the next scan will see.
fn Folder.read_file(edit self, name: Str, file: Path, stat: io.Stat) -> Reading? {
  claim (old @history).is_prefix_of(@history)
  claim if result is some(reading) {
    is_recorded(reading, @history) and reading.outcome.is_from(name)
  }

  claim if result is some(reading) and reading.outcome is :parsed(entry) {
    any io.read(from, _) returned bytes {
      from == file and identical(entry.font.value, bdf.parse(bytes).font)
    }
  }

  if stat.kind is not :file { return @record(stat, :unusable("it isn't a plain file")) }
  bytes = io.read(file, max_file_size) catch e {
    if e.reason is :missing { return none }
    return @record(none, :unusable(e.unquoted()))
  }

  after = io.stat(file) catch _ { return none }
  if after != stat { return none }
  @record(stat, parse(name, @label(name), stat, bytes))
}

fn Folder.record(edit self, stat: io.Stat?, take outcome: Outcome) -> Reading {
  claim is_recorded(result, @history) and (old @history).is_prefix_of(@history)

  @reading_count += 1
  @history = proof_only(@history + [outcome])
  Reading { number: @reading_count, stat, outcome }
}

// Clients are served while a large font is parsed, and a parse that panics costs only that font.
fn parse(name: Str, label: Str, stat: io.Stat, bytes: [u8]) -> Outcome {
  claim if result is :parsed(entry) {
    identical(entry.font.value, bdf.parse(bytes).font)
      and entry.key == pattern.key_of(entry.font.description.name)
      and entry.file_name == name
  }

  parsed = tasks.isolated(() => cores.compute(() => bdf.parse(bytes))) catch e {
    return match e {
      bdf.Error(mistake) => :unusable(mistake.text())
      tasks.StopReport(_) => :unusable("the server ran out of memory or failed while reading it")
    }
  }

  bdf.Parsed { font, first_cut_line } = take parsed else return :unusable("the server is stopping")
  if first_cut_line is some(line) {
    Log.line("warning: {label}, line {line}: ink outside the glyph's BBX is cut off")
  }

  key = pattern.key_of(font.description.name)
  :parsed(Frozen.of(Entry { key, file_name: name, stat, font: Frozen.of(font) }))
}

// Puts the drafts that can be used in the catalogue, and logs each new reason why one can't. A file
// that has been broken is withdrawn, so that nobody proofs the version before it by mistake. So are
// files that share a name, since any of them could be a backup. Returns whether anything changed.
pub fn Folder.publish(edit self) -> Bool {
  // The catalogue has just the fonts that should be served.
  claim are_served_for(@shelved, @files, @catalogue.kept.shared_keys)
    and identical(@files, old @files)
  claim result or identical(@catalogue, old @catalogue)

  // It keeps from clients just what its files do, and what's held for those that have gone.
  claim @files.keeps_just(@catalogue.kept, @holds.kept) and identical(@holds.kept, old @holds.kept)

  // No backup takes the name of a draft that has gone and is held.
  claim every key in @holds.kept.shared_keys { not @shelved.has(key) }

  namesakes = @files.namesakes()
  kept = @files.kept_names(namesakes, @holds.kept)
  shared_keys = kept.shared_keys
  var fonts = Map<Text, Frozen<Entry>>(), served = Set<Int>(), problems = Map<Text, Text>()
  for name, reading in @files.readings {
    invariant are_numbered(fonts, served, @history)
    invariant every key in @holds.kept.shared_keys { shared_keys.has(key) and not fonts.has(key) }
    invariant every key in shared_keys { @files.is_shared(key) or @holds.kept.shared_keys.has(key) }

    invariant every key, entry in fonts {
      any other, each in @files.readings {
        not _rest.has(other) and each.outcome.is_font(key, entry) and @files.is_alone(other, key)
      }
    }

    invariant every other, each in @files.readings {
      _rest.has(other)
        or (if each.outcome is :parsed(entry) and @files.is_alone(other, entry.key) {
          fonts.has(entry.key) or shared_keys.has(entry.key)
        })
    }

    match reading.outcome {
      :unusable(reason) => problems[name] = reason
      :parsed(entry) if namesakes.get(name) is some(other) => {
        problems[name] = "{@label(other)} has the same FONT name"
      }
      :parsed(entry) if shared_keys.has(entry.key) => {}
      :parsed(entry) => {
        fonts[entry.key] = entry
        served.add(reading.number)
        if not @served.has(reading.number) { Log.line("serving {@label(name)}") }
      }
    }
  }

  prove are_served_for(fonts, @files, shared_keys)
  prove if served == @served {
    are_served_for(@shelved, @files, shared_keys)
      and every key in @holds.kept.shared_keys { not @shelved.has(key) }
  } by {
    numbers_decide_fonts(fonts, @shelved, served, @history)
  }

  for name, reason in problems {
    if @problems.get(name) != reason { Log.line("not serving {@label(name)}: {reason}") }
  }

  has_changed = served != @served or kept != @catalogue.kept
  if has_changed {
    offered = Frozen.of(Offer.of(fonts))
    @catalogue = Frozen.of(Catalogue { name: copy @catalogue.name, fonts: offered, kept })
    @shelved = proof_only(fonts)
  }

  @served = served
  @problems = problems
  has_changed
}
