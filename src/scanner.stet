// Finds the font files in one folder, and reads those that have changed.
import cores
import io
import tasks
import ./bdf
import ./link
import ./offer { Entry }
import ./pattern
import ./reading { Outcome, Reading, is_recorded }
import ./snapshot { Snapshot }

const max_file_size = 64 << 20  // That's 1 KiB for each code that the protocol has.

pub type Scanner {
  pub readonly path: Path,
  pub readonly prefix: Text,  // what the log puts before a file's name
  pub readonly files: Snapshot = Snapshot {},
  reading_count: Int = 0,
  pub readonly history: ProofOnly<List<Outcome>> = proof_only([]),  // of each reading
}
  // A reading's number stands for its outcome.
  claim @history.size == @reading_count
  claim every _, reading in @files.readings { is_recorded(reading, @history) }
  claim every name, reading in @files.readings { reading.outcome.is_from(name) }

pub fn Scanner.new(take path: Path, take prefix: Text) -> Scanner { Scanner { path, prefix } }

// The snapshot that a scan replaced, and the names that it found which aren't font files'.
pub data Scan { before: Snapshot, other_names: List<Text> }

// Reads the font files that have changed. If they `must_settle`, it only reads those that the last
// scan saw just as they are.
pub fn Scanner.scan(edit self, must_settle: Bool) -> Scan {
  claim (old @history).is_prefix_of(@history)

  // No file, whatever is wrong with it, stops the others from being read.
  claim if fails { io.list_names failed _ and identical(self, old self) }

  // A file's reading is the one that it had, unless it has just been read or is unusable.
  claim every name, reading in @files.readings {
    reading.outcome is :unusable(_)
      or ((old @files.readings).get(name) is some(earlier) and identical(earlier, reading))
      or any Scanner.read_file(_, _, _, _) returned some(fresh) { identical(fresh, reading) }
  }

  began = Clock.monotonic()
  var sightings = Map<Text, io.Stat>(), readings = Map<Text, Reading>()
  var file_names = List<Text>(), other_names = List<Text>()
  for name in io.list_names(@path) {
    // Editors and file systems keep their own files under names that start with a dot.
    if name.starts_with(".") { continue }
    if not name.lower_ascii().ends_with(".bdf") {
      other_names.push(name)
      continue
    }

    _ = tasks.yield_now()
    file: Path = "{@path}/{name}"
    found = link.follow(file)
    if found is :folder {
      other_names.push(name)
      continue
    }

    // A whole file that has gone since the listing mustn't be taken for one that's not yet read.
    if found is :missing and @files.key_of(name) is not none { continue }

    file_names.push(name)
    if found is :unreachable(reason) { readings[name] = @record(none, :unusable(reason)) }
    :file(stat) = found else continue
    sightings[name] = stat

    // A file that changed since the last scan may still be being written, so it waits for the next.
    is_settled = not must_settle or @files.sightings.get(name) == stat
    is_due = is_settled and @files.readings.get(name)?.stat != stat
    if is_due and @read_file(name, file, stat) is some(latest) {
      readings[name] = latest
    } else if @files.readings.get(name) is some(earlier) {
      readings[name] = earlier
    }
  }

  before = replace(edit @files, Snapshot { began, file_names, sightings, readings })
  Scan { before, other_names }
}

pub fn Scanner.label(self, name: Str) -> Text { "{@prefix}{name}" }

// Returns none if the file has been moved or changed since `stat`, which the next scan will see.
fn Scanner.read_file(edit self, name: Str, file: Path, stat: io.Stat) -> Reading? {
  claim (old @history).is_prefix_of(@history)
  claim if result is some(reading) {
    is_recorded(reading, @history) and reading.outcome.is_from(name)
  }

  claim if result is some(reading) and reading.outcome is :parsed(entry) {
    any io.read(from, _) returned bytes {
      from == file and identical(entry.font.value, bdf.parse(bytes).font)
    }
  }

  if stat.kind is not :file { return @record(stat, :unusable("it isn't a plain file")) }
  bytes = io.read(file, max_file_size) catch e {
    if e.reason is :missing { return none }
    return @record(none, :unusable(e.unquoted()))
  }

  after = io.stat(file) catch _ { return none }
  if after != stat { return none }
  @record(stat, parse(name, @label(name), stat, bytes))
}

fn Scanner.record(edit self, stat: io.Stat?, take outcome: Outcome) -> Reading {
  claim is_recorded(result, @history) and (old @history).is_prefix_of(@history)

  @reading_count += 1
  @history = proof_only(@history + [outcome])
  Reading { number: @reading_count, stat, outcome }
}

// Clients are served while a large font is parsed, and a parse that panics costs only that font.
fn parse(name: Str, label: Str, stat: io.Stat, bytes: [u8]) -> Outcome {
  claim if result is :parsed(entry) {
    identical(entry.font.value, bdf.parse(bytes).font)
      and entry.key == pattern.key_of(entry.font.description.name)
      and entry.file_name == name
  }

  parsed = tasks.isolated(() => cores.compute(() => bdf.parse(bytes))) catch e {
    return match e {
      bdf.Error(mistake) => :unusable(mistake.text())
      tasks.StopReport(_) => :unusable("the server ran out of memory or failed while reading it")
    }
  }

  bdf.Parsed { font, first_cut_line } = take parsed else return :unusable("the server is stopping")
  if first_cut_line is some(line) {
    Log.line("warning: {label}, line {line}: ink outside the glyph's BBX is cut off")
  }

  key = pattern.key_of(font.description.name)
  :parsed(Frozen.of(Entry { key, file_name: name, stat, font: Frozen.of(font) }))
}
