// Keeps a catalogue in step with its folder of font files.
import io
import ./catalogue { Catalogue }
import ./font { Name }
import ./hold { Holds }
import ./lineup { Lineup, numbers_decide_fonts }
import ./offer { Offer }
import ./scanner { Scan, Scanner }

// `scan` changes the first two fields, and `publish` changes the others.
pub type Folder {
  scanner: Scanner,
  holds: Holds = Holds(),
  served: Lineup = Lineup {},
  problems: Map<Text, Text> = Map(),  // why each file isn't served, as the log has said
  pub readonly catalogue: Frozen<Catalogue>,
}
  // The catalogue isn't stale while the numbers in `served` are right.
  claim @served.is_numbered_by(@scanner.history)
  claim @catalogue.fonts.holds_just(@served.fonts)
  claim every method except [publish] { identical(@catalogue, old @catalogue) }

pub fn Folder.new(take path: Path, take name: Name, take prefix: Text) -> Folder {
  Folder { scanner: Scanner(path, prefix), catalogue: Frozen.of(Catalogue.empty(name)) }
}

// Looks at the folder again, as `Scanner.scan` says, and holds what the files that have gone kept
// from clients. Returns the names that aren't font files', which may be those of folders.
pub fn Folder.scan(edit self, must_settle: Bool) -> List<Text> {
  // It only fails if the folder can't be listed.
  claim if fails { io.list_names failed _ and identical(self, old self) }

  Scan { before, other_names } = @scanner.scan(must_settle)
  @holds.update(@scanner.path, before, @scanner.files)
  other_names
}

// What the log puts before the name of a file in this folder.
pub fn Folder.prefix(self) -> Str { @scanner.prefix }

// Brings the catalogue and the log up to date with the last scan. Returns whether the catalogue has
// changed.
pub fn Folder.publish(edit self) -> Bool {
  // The catalogue has just the fonts that should be served.
  claim @served.is_right_for(@scanner.files, @catalogue.kept.shared_keys)

  // It keeps from clients just what its files do, and what's held for those that have gone.
  claim @scanner.files.keeps_just(@catalogue.kept, @holds.kept)

  // No backup takes the name of a draft that has gone and is held.
  claim every key in @holds.kept.shared_keys { not @served.fonts.has(key) }

  claim identical(@scanner, old @scanner) and identical(@holds, old @holds)
  claim result or identical(@catalogue, old @catalogue)

  namesakes = @scanner.files.namesakes()
  kept = @scanner.files.kept_names(namesakes, @holds.kept)
  served = Lineup.of(@scanner, kept.shared_keys)
  has_changed = served.numbers != @served.numbers or kept != @catalogue.kept
  if has_changed { @log_newly_served(served) }
  @log_new_problems(namesakes)
  if not has_changed {
    proof numbers_decide_fonts(served, @served, @scanner.history)
    return false
  }

  fonts = Frozen.of(Offer.of(served.fonts))
  @catalogue = Frozen.of(Catalogue { name: copy @catalogue.name, fonts, kept })
  @served = served
  true
}

fn Folder.log_newly_served(self, next: Lineup) {
  for name, reading in @scanner.files.readings {
    if next.numbers.has(reading.number) and not @served.numbers.has(reading.number) {
      Log.line("serving {@scanner.label(name)}")
    }
  }
}

fn Folder.log_new_problems(edit self, namesakes: Map<Text, Text>) {
  var problems = Map<Text, Text>()
  for name, reading in @scanner.files.readings {
    if reading.outcome is :unusable(reason) {
      problems[name] = reason
    } else if namesakes.get(name) is some(other) {
      problems[name] = "{@scanner.label(other)} has the same FONT name"
    }
  }

  for name, reason in problems {
    if @problems.get(name) != reason { Log.line("not serving {@scanner.label(name)}: {reason}") }
  }

  @problems = problems
}
