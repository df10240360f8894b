// Keeps the shelf in step with the folder of font files.
import cores
import io
import tasks
import ./bdf
import ./catalogue { Catalogue }
import ./font { Font }
import ./pattern
import ./shelf { Change, Fonts }

const max_file_size = 64 << 20  // That's 1 KiB for each code that the protocol has.
const scan_interval = 500ms

// What came of reading a file. `number` is different for each reading. Without a `stat`, the file
// couldn't be read, and is tried again at each scan.
data Draft { number: Int, stat: io.Stat?, outcome: Outcome }
type Outcome = parsed(key: Text, Frozen<Font>) | unusable(reason: Text)

// The Maps are by file name, and are as the last scan left them.
pub type Folder {
  path: Path,
  sightings: Map<Text, io.Stat> = Map(),
  drafts: Map<Text, Draft> = Map(),
  problems: Map<Text, Text> = Map(),
  served: Set<Int> = Set(),  // the numbers of the drafts on the shelf
  readings: Int = 0,
}

// Puts the fonts on the shelf, and fails if the folder can't be listed.
pub fn load(path: Path) -> Folder {
  var folder = Folder { path }
  folder.scan(is_first: true)
  folder.publish()
  folder
}

// Runs until it's canceled. While the folder can't be listed, the shelf stays as it is.
pub fn Folder.watch(edit self) {
  var is_failing = false
  while tasks.sleep(scan_interval) is :woke {
    @scan(is_first: false) catch e {
      if not is_failing and not tasks.is_canceled() { Log.line("can't look for new drafts: {e}") }
      is_failing = true
      continue
    }

    is_failing = false
    if not tasks.is_canceled() { @publish() }
  }
}

fn Folder.scan(edit self, is_first: Bool) {
  var sightings = Map<Text, io.Stat>(), drafts = Map<Text, Draft>()
  for name in io.list_names(@path) {
    if not is_font_file(name) { continue }
    _ = tasks.yield_now()
    file: Path = "{@path}/{name}"
    found = io.stat(file) catch e {
      drafts[name] = @new_draft(none, :unusable(e.unquoted()))
      continue
    }

    stat = found else continue
    sightings[name] = stat

    // A file that changed since the last scan may still be being written, so it waits for the next.
    is_settled = is_first or @sightings.get(name) == stat
    if is_settled and @drafts.get(name)?.stat != stat {
      drafts[name] = @read_draft(file, stat)
    } else if @drafts.get(name) is some(earlier) {
      drafts[name] = earlier
    }
  }

  @sightings = sightings
  @drafts = drafts
}

// Editors and file systems keep their own files under names that start with a dot.
fn is_font_file(name: Str) -> Bool {
  name.lower_ascii().ends_with(".bdf") and not name.starts_with(".")
}

fn Folder.read_draft(edit self, file: Path, stat: io.Stat) -> Draft {
  if stat.kind is not :file { return @new_draft(stat, :unusable("it isn't a plain file")) }
  bytes = io.read(file, max_file_size) catch e { return @new_draft(none, :unusable(e.unquoted())) }
  @new_draft(stat, parse(bytes))
}

fn Folder.new_draft(edit self, stat: io.Stat?, take outcome: Outcome) -> Draft {
  @readings += 1
  Draft { number: @readings, stat, outcome }
}

// Clients are served while a large font is parsed, and a parse that panics costs only that font.
fn parse(bytes: [u8]) -> Outcome {
  parsed = tasks.isolated(() => cores.compute(() => Frozen.of(bdf.parse(bytes)))) catch e {
    return match e {
      bdf.Error(mistake) => :unusable(mistake.text())
      tasks.StopReport(_) => :unusable("the server ran out of memory or failed while reading it")
    }
  }

  font = parsed else return :unusable("the server is stopping")
  :parsed(pattern.key_of(font.description.name), font)
}

// Shelves the drafts that can be used, and logs each new reason why one can't. A file that has been
// broken is withdrawn, so that nobody proofs the version before it by mistake.
fn Folder.publish(edit self) {
  var fonts = Map<Text, Frozen<Font>>(), served = Set<Int>(), problems = Map<Text, Text>()
  for name, draft in @drafts {
    match draft.outcome {
      :unusable(reason) => problems[name] = reason
      :parsed(key, _) if fonts.has(key) => problems[name] = "an earlier file has the same FONT name"
      :parsed(key, font) => {
        fonts[key] = font
        served.add(draft.number)
        if not @served.has(draft.number) { Log.line("serving {name}") }
      }
    }
  }

  for name, reason in problems {
    if @problems.get(name) != reason { Log.line("not serving {name}: {reason}") }
  }

  change = Change { added: not @served.has_all(served), removed: not served.has_all(@served) }
  if not change.is_nothing() { Fonts.replace(Frozen.of(Catalogue.of(fonts)), change) }
  @served = served
  @problems = problems
}
