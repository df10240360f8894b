// Keeps a catalogue in step with its folder of font files.
import cores
import io
import tasks
import ./bdf
import ./catalogue { Catalogue }
import ./font { Name }
import ./hold { Hold, Owners }
import ./kept_names { Cover, KeptNames }
import ./link
import ./offer { Entry, Offer }
import ./pattern
import ./short_name { ShortNames }

const max_file_size = 64 << 20  // That's 1 KiB for each code that the protocol has.

// What came of reading a file. `number` is different for each reading. Without a `stat`, the file
// couldn't be read, and is tried again at each scan.
data Reading { number: Int, stat: io.Stat?, outcome: Outcome }
type Outcome = parsed(Frozen<Entry>) | unusable(reason: Text)

// The Maps are by file name, and are as the last scan left them.
pub type Folder {
  path: Path,
  pub readonly prefix: Text,  // what the log puts before a file's name
  pub readonly catalogue: Frozen<Catalogue>,
  file_names: List<Text> = [],  // of all the font files, even a link that leads nowhere
  sightings: Map<Text, io.Stat> = Map(),
  readings: Map<Text, Reading> = Map(),
  problems: Map<Text, Text> = Map(),
  served: Set<Int> = Set(),  // the numbers of the readings in the catalogue
  holds: List<Hold> = [],
  held: KeptNames = KeptNames {},     // what `holds` come to
  scanned_at: MonotonicTime? = none,  // when the last scan began
  reading_count: Int = 0,
  history: ProofOnly<List<Outcome>> = proof_only([]),                // of each reading
  shelved: ProofOnly<Map<Text, Frozen<Entry>>> = proof_only(Map()),  // the last fonts put there
}
  // A draft's number stands for its outcome, so the catalogue isn't stale while `served` is right.
  claim @history.size == @reading_count
  claim every _, reading in @readings { is_recorded(reading, @history) }
  claim are_numbered(@shelved, @served, @history)
  claim @catalogue.fonts.holds_just(@shelved)
  claim every name, reading in @readings { reading.outcome.is_from(name) }
  claim hold.covers_its_keys(@held) and every each in @holds { hold.covers_its_keys(each.kept) }
  claim every method except [publish] { identical(@catalogue, old @catalogue) }

spec fn is_recorded(reading: Reading, history: [Outcome]) -> Bool {
  1 <= reading.number <= history.size and identical(history[reading.number - 1], reading.outcome)
}

// Whether `fonts` are just the ones that the readings with these numbers gave.
spec fn are_numbered(
  fonts: Map<Text, Frozen<Entry>>,
  numbers: Set<Int>,
  history: [Outcome],
) -> Bool {
  (every number in numbers {
    1 <= number <= history.size
      and history[number - 1] is :parsed(entry)
      and fonts.get(entry.key) is some(found)
      and identical(found, entry)
  })
    and every key, entry in fonts {
      any number in numbers {
        history.get(number - 1) is some(outcome) and outcome.is_font(key, entry)
      }
    }
}

proof fn numbers_decide_fonts(
  one: Map<Text, Frozen<Entry>>,
  another: Map<Text, Frozen<Entry>>,
  numbers: Set<Int>,
  history: [Outcome],
) {
  require are_numbered(one, numbers, history), are_numbered(another, numbers, history)
  claim every key: Text { identical(one.get(key), another.get(key)) }
}

spec fn Outcome.is_font(self, key: Text, entry: Frozen<Entry>) -> Bool {
  self is :parsed(own) and own.key == key and identical(own, entry)
}

spec fn Outcome.has_key(self, key: Text) -> Bool { self is :parsed(own) and own.key == key }

spec fn Outcome.is_from(self, name: Str) -> Bool {
  if self is :parsed(own) { own.file_name == name }
}

// Whether no whole file other than `name` has this key.
spec fn is_alone(name: Text, key: Text, readings: Map<Text, Reading>) -> Bool {
  every other, reading in readings { other == name or not reading.outcome.has_key(key) }
}

spec fn has_whole_file(key: Text, readings: Map<Text, Reading>) -> Bool {
  any _, reading in readings { reading.outcome.has_key(key) }
}

spec fn is_shared(key: Text, readings: Map<Text, Reading>) -> Bool {
  any name, reading in readings {
    reading.outcome.has_key(key) and not is_alone(name, key, readings)
  }
}

spec fn Reading.has_short_name(self, name: Text, key: Text) -> Bool {
  @outcome is :parsed(_) and short_name.key_of(name) == key
}

spec fn has_short_name(key: Text, readings: Map<Text, Reading>) -> Bool {
  any name, reading in readings { reading.has_short_name(name, key) }
}

// Whether `kept` has just the names that these files keep from clients, and those that are `held`.
spec fn Folder.keeps_just(self, kept: KeptNames, held: KeptNames) -> Bool {
  (every key: Text {
    kept.cover.owned_keys.has(key)
        == (held.cover.owned_keys.has(key) or has_whole_file(key, @readings))
      and kept.shared_keys.has(key) == (held.shared_keys.has(key) or is_shared(key, @readings))
      and kept.awaited_keys.has(key) == held.awaited_keys.has(key)
  })
    and (every key: Text {
      kept.short_names.owned.has(key)
          == (held.short_names.owned.has(key) or has_short_name(key, @readings))
        and kept.short_names.shared.has(key)
          == (held.short_names.shared.has(key) or is_short_name_shared(key, @readings))
    })
    and every name: Text {
      kept.cover.unusable_files.has(name)
        == (held.cover.unusable_files.has(name) or @is_unusable(name))
    }
}

spec fn Folder.is_unusable(self, name: Text) -> Bool {
  @file_names.has(name) and @readings.get(name)?.outcome is not some(:parsed(_))
}

// Whether the whole files in `namesakes` are just those that share a FONT name.
spec fn are_namesakes(namesakes: Map<Text, Text>, readings: Map<Text, Reading>) -> Bool {
  every name, reading in readings {
    if reading.outcome is :parsed(entry) {
      namesakes.has(name) == not is_alone(name, entry.key, readings)
    }
  }
}

spec fn is_short_name_shared(key: Text, readings: Map<Text, Reading>) -> Bool {
  any name, reading in readings {
    reading.has_short_name(name, key)
      and any other, each in readings { other != name and each.has_short_name(other, key) }
  }
}

// Whether each of `fonts` is from the only whole file that has its name, and each such file's name
// is among them unless it's one of `shared_keys`.
spec fn are_served_for(
  fonts: Map<Text, Frozen<Entry>>,
  readings: Map<Text, Reading>,
  shared_keys: Set<Text>,
) -> Bool {
  (every key, entry in fonts {
    any name, reading in readings {
      reading.outcome.is_font(key, entry) and is_alone(name, key, readings)
    }
  })
    and every name, reading in readings {
      if reading.outcome is :parsed(entry) and is_alone(name, entry.key, readings) {
        fonts.has(entry.key) or shared_keys.has(entry.key)
      }
    }
}

pub fn Folder.new(take path: Path, take name: Name, take prefix: Text) -> Folder {
  Folder { path, prefix, catalogue: Frozen.of(Catalogue.empty(name)) }
}

// Reads the font files that have changed. If they `must_settle`, it only reads those that the last
// scan saw just as they are. Returns the other names, which may be those of folders.
pub fn Folder.scan(edit self, must_settle: Bool) -> List<Text> {
  // No file, whatever is wrong with it, stops the others from being read.
  claim if fails { io.list_names failed _ and identical(self, old self) }

  // A file's reading is the one that it had, unless it has just been read or is unusable.
  claim every name, reading in @readings {
    reading.outcome is :unusable(_)
      or ((old @readings).get(name) is some(earlier) and identical(earlier, reading))
      or any Folder.read_file(_, _, _, _) returned some(fresh) { identical(fresh, reading) }
  }

  began = Clock.monotonic()
  var sightings = Map<Text, io.Stat>(), readings = Map<Text, Reading>()
  var file_names = List<Text>(), others = List<Text>()
  for name in io.list_names(@path) {
    invariant every each, reading in readings {
      is_recorded(reading, @history) and reading.outcome.is_from(each)
    }

    invariant every each, reading in readings {
      reading.outcome is :unusable(_)
        or (@readings.get(each) is some(earlier) and identical(earlier, reading))
        or any Folder.read_file(_, _, _, _) returned some(fresh) { identical(fresh, reading) }
    }

    // Editors and file systems keep their own files under names that start with a dot.
    if name.starts_with(".") { continue }
    if not name.lower_ascii().ends_with(".bdf") {
      others.push(name)
      continue
    }

    _ = tasks.yield_now()
    file: Path = "{@path}/{name}"
    found = link.follow(file)
    if found is :folder {
      others.push(name)
      continue
    }

    file_names.push(name)
    if found is :unreachable(reason) { readings[name] = @record(none, :unusable(reason)) }
    :file(stat) = found else continue
    sightings[name] = stat

    // A file that changed since the last scan may still be being written, so it waits for the next.
    is_settled = not must_settle or @sightings.get(name) == stat
    is_due = is_settled and @readings.get(name)?.stat != stat
    if is_due and @read_file(name, file, stat) is some(latest) {
      readings[name] = latest
    } else if @readings.get(name) is some(earlier) {
      readings[name] = earlier
    }
  }

  @holds = @next_holds(@find_gone(file_names, sightings), sightings, readings)
  @held = KeptNames {}
  for each in @holds { @held.add_all(each.kept) }
  @scanned_at = began
  @file_names = file_names
  @sightings = sightings
  @readings = readings
  others
}

// Returns the files that have gone since the last scan, given what this one found.
fn Folder.find_gone(self, file_names: [Text], sightings: Map<Text, io.Stat>) -> List<Text> {
  listed = Set.of(file_names)
  var gone = List<Text>(), replaced = Map<Text, io.Stat>()
  for name in @file_names {
    earlier = @sightings.get(name) else {
      if not listed.has(name) { gone.push(name) }
      continue
    }

    match sightings.get(name) {
      some(stat) => if not stat.is_same_file(earlier) { replaced[name] = earlier }
      none => gone.push(name)
    }
  }

  if replaced.is_empty() { return gone }

  // One that was moved aside has gone, even if another already has its name. If there's no telling,
  // it's safer to say that it has.
  entries = io.list(@path) catch _ { return gone + replaced.keys() }
  remaining = Set.of(entries.map(entry => (entry.stat.device, entry.stat.inode)))
  gone + replaced.filter((_, stat) => remaining.has((stat.device, stat.inode))).keys()
}

// Returns the holds that outlast this scan, and one for each file that has gone.
fn Folder.next_holds(
  self,
  gone: [Text],
  sightings: Map<Text, io.Stat>,
  readings: Map<Text, Reading>,
) -> List<Hold> {
  now = Clock.monotonic()

  // A file that goes before it's read may be any of the held ones, on the move again.
  is_renewed = gone.any(name => is_unread(name, @sightings, @readings))
  var holds = List<Hold>()
  for each in @holds {
    is_over = @scanned_at is some(time) and each.is_over(time)
    if is_renewed {
      holds.push(Hold { ..each, since: now })
    } else if not is_over or is_unread(each.file_name, sightings, readings) {
      holds.push(each)
    }
  }

  if gone.is_empty() { return holds }

  owners = @owners(readings)
  for name in gone {
    holds.push(Hold {
      file_name: name,
      kept: owners.held_by(name, key_in(@readings, name)),
      since: now,
    })
  }

  holds
}

// Returns the whole files that may have been here together since the last scan.
fn Folder.owners(self, readings: Map<Text, Reading>) -> Owners {
  var owners = Owners {}
  for name in @file_names {
    if key_in(@readings, name) is some(key) { owners.add(name, key) }
    if key_in(readings, name) is some(key) { owners.add(name, key) }
  }

  owners
}

fn key_in(readings: Map<Text, Reading>, name: Str) -> Text? {
  if readings.get(name)?.outcome is some(:parsed(entry)) { entry.key } else { none }
}

// Whether the file is waiting to be read. One that couldn't be read isn't.
fn is_unread(name: Str, sightings: Map<Text, io.Stat>, readings: Map<Text, Reading>) -> Bool {
  stat = sightings.get(name) else return false
  reading = readings.get(name) else return true
  reading.stat is some(last_read) and last_read != stat
}

fn Folder.label(self, name: Str) -> Text { "{@prefix}{name}" }

// Returns none if the file has been moved or changed since `stat`, which the next scan will see.
fn Folder.read_file(edit self, name: Str, file: Path, stat: io.Stat) -> Reading? {
  claim (old @history).is_prefix_of(@history)
  claim if result is some(reading) {
    is_recorded(reading, @history) and reading.outcome.is_from(name)
  }

  claim if result is some(reading) and reading.outcome is :parsed(entry) {
    any io.read(from, _) returned bytes {
      from == file and identical(entry.font.value, bdf.parse(bytes).font)
    }
  }

  if stat.kind is not :file { return @record(stat, :unusable("it isn't a plain file")) }
  bytes = io.read(file, max_file_size) catch e {
    if e.reason is :missing { return none }
    return @record(none, :unusable(e.unquoted()))
  }

  after = io.stat(file) catch _ { return none }
  if after != stat { return none }
  @record(stat, parse(name, @label(name), stat, bytes))
}

fn Folder.record(edit self, stat: io.Stat?, take outcome: Outcome) -> Reading {
  claim is_recorded(result, @history) and (old @history).is_prefix_of(@history)

  @reading_count += 1
  @history = proof_only(@history + [outcome])
  Reading { number: @reading_count, stat, outcome }
}

// Clients are served while a large font is parsed, and a parse that panics costs only that font.
fn parse(name: Str, label: Str, stat: io.Stat, bytes: [u8]) -> Outcome {
  claim if result is :parsed(entry) {
    identical(entry.font.value, bdf.parse(bytes).font)
      and entry.key == pattern.key_of(entry.font.description.name)
      and entry.file_name == name
  }

  parsed = tasks.isolated(() => cores.compute(() => bdf.parse(bytes))) catch e {
    return match e {
      bdf.Error(mistake) => :unusable(mistake.text())
      tasks.StopReport(_) => :unusable("the server ran out of memory or failed while reading it")
    }
  }

  bdf.Parsed { font, first_cut_line } = take parsed else return :unusable("the server is stopping")
  if first_cut_line is some(line) {
    Log.line("warning: {label}, line {line}: ink outside the glyph's BBX is cut off")
  }

  key = pattern.key_of(font.description.name)
  :parsed(Frozen.of(Entry { key, file_name: name, stat, font: Frozen.of(font) }))
}

// Pairs each whole file that shares its font's name with another that has it.
fn find_namesakes(readings: Map<Text, Reading>) -> Map<Text, Text> {
  claim are_namesakes(result, readings)

  var first_files = Map<Text, Text>(), namesakes = Map<Text, Text>()
  for name, reading in readings {
    invariant every key, first in first_files {
      not _rest.has(first) and readings.get(first) is some(each) and each.outcome.has_key(key)
    }

    invariant every file, other in namesakes {
      file != other
        and readings.get(file)?.outcome is some(:parsed(entry))
        and readings.get(other) is some(each)
        and each.outcome.has_key(entry.key)
    }

    invariant every file, each in readings {
      if not _rest.has(file) and each.outcome is :parsed(entry) {
        first_files.get(entry.key) is some(first)
          and (first == file or (namesakes.has(file) and namesakes.has(first)))
      }
    }

    :parsed(entry) = reading.outcome else continue
    if first_files.get(entry.key) is some(first) {
      namesakes[name] = first
      namesakes[first] = name
    } else {
      first_files[entry.key] = name
    }
  }

  namesakes
}

// Returns the names that these files keep from clients, along with those that are `held`.
fn Folder.kept_names(self, namesakes: Map<Text, Text>, held: KeptNames) -> KeptNames {
  proved require are_namesakes(namesakes, @readings)
  claim @keeps_just(result, held)

  unusable = @file_names.filter(name => @readings.get(name)?.outcome is not some(:parsed(_)))
  var kept = KeptNames {
    cover: Cover { unusable_files: Set.of(unusable) },
    short_names: @short_names(),
  }

  for name, reading in @readings {
    :parsed(entry) = reading.outcome else continue
    kept.cover.owned_keys.add(entry.key)
    if namesakes.has(name) { kept.shared_keys.add(entry.key) }
  }

  kept.add_all(held)
  kept
}

fn Folder.short_names(self) -> ShortNames {
  claim every key: Text { result.owned.has(key) == has_short_name(key, @readings) }
  claim every key: Text {
    result.shared.has(key) == is_short_name_shared(key, @readings)
  }

  var names = ShortNames {}
  for name, reading in @readings {
    invariant every key: Text {
      names.owned.has(key)
        == any file, each in @readings { not _rest.has(file) and each.has_short_name(file, key) }
    }

    invariant every key in names.shared { is_short_name_shared(key, @readings) }
    invariant every key: Text {
      every file, each in @readings {
        every other, twin in @readings {
          if file != other
              and not _rest.has(file)
              and not _rest.has(other)
              and each.has_short_name(file, key)
              and twin.has_short_name(other, key) {
            names.shared.has(key)
          }
        }
      }
    }

    if reading.outcome is :parsed(_) { names.add(name) }
  }

  names
}

// Puts the drafts that can be used in the catalogue, and logs each new reason why one can't. A file
// that has been broken is withdrawn, so that nobody proofs the version before it by mistake. So are
// files that share a name, since any of them could be a backup. Returns whether anything changed.
pub fn Folder.publish(edit self) -> Bool {
  // The catalogue has just the fonts that should be served.
  claim are_served_for(@shelved, @readings, @catalogue.kept.shared_keys)
    and identical(@readings, old @readings)
  claim result or identical(@catalogue, old @catalogue)

  // It keeps from clients just what its files do, and what's held for those that have gone.
  claim @keeps_just(@catalogue.kept, @held) and identical(@held, old @held)

  // No backup takes the name of a draft that has gone and is held.
  claim every key in @held.shared_keys { not @shelved.has(key) }

  namesakes = find_namesakes(@readings)
  kept = @kept_names(namesakes, @held)
  shared_keys = kept.shared_keys
  var fonts = Map<Text, Frozen<Entry>>(), served = Set<Int>(), problems = Map<Text, Text>()
  for name, reading in @readings {
    invariant are_numbered(fonts, served, @history)
    invariant every key in @held.shared_keys { shared_keys.has(key) and not fonts.has(key) }
    invariant every key in shared_keys { is_shared(key, @readings) or @held.shared_keys.has(key) }

    invariant every key, entry in fonts {
      any other, each in @readings {
        not _rest.has(other)
          and each.outcome.is_font(key, entry)
          and is_alone(other, key, @readings)
      }
    }

    invariant every other, each in @readings {
      _rest.has(other)
        or (if each.outcome is :parsed(entry) and is_alone(other, entry.key, @readings) {
          fonts.has(entry.key) or shared_keys.has(entry.key)
        })
    }

    match reading.outcome {
      :unusable(reason) => problems[name] = reason
      :parsed(entry) if namesakes.get(name) is some(other) => {
        problems[name] = "{@label(other)} has the same FONT name"
      }
      :parsed(entry) if shared_keys.has(entry.key) => {}
      :parsed(entry) => {
        fonts[entry.key] = entry
        served.add(reading.number)
        if not @served.has(reading.number) { Log.line("serving {@label(name)}") }
      }
    }
  }

  prove are_served_for(fonts, @readings, shared_keys)
  prove if served == @served {
    are_served_for(@shelved, @readings, shared_keys)
      and every key in @held.shared_keys { not @shelved.has(key) }
  } by {
    numbers_decide_fonts(fonts, @shelved, served, @history)
  }

  for name, reason in problems {
    if @problems.get(name) != reason { Log.line("not serving {@label(name)}: {reason}") }
  }

  has_changed = served != @served or kept != @catalogue.kept
  if has_changed {
    offered = Frozen.of(Offer.of(fonts))
    @catalogue = Frozen.of(Catalogue { name: copy @catalogue.name, fonts: offered, kept })
    @shelved = proof_only(fonts)
  }

  @served = served
  @problems = problems
  has_changed
}
