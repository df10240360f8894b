// A file that goes from a catalogue may be partway through a save, a rename or a move. So for a
// while, whatever it kept from clients stays kept from them.
import io
import ./kept_names { KeptNames }
import ./short_name
import ./snapshot { Snapshot }

const hold_time = 2s

// One file that has gone. It has no `key` if it wasn't read whole.
type Hold {
  file_name: Text,
  key: Text?,
  shares_key: Bool,
  shares_short_name: Bool,
  since: MonotonicTime,
}

// One catalogue's holds. `kept` is what they come to.
pub type Holds { all: List<Hold> = [], pub readonly kept: KeptNames = KeptNames {} }
  claim covers_its_keys(@kept)

// Whether the FONT names that are hidden in later catalogues are just the shared and awaited ones.
spec fn covers_its_keys(held: KeptNames) -> Bool {
  every key: Text {
    held.cover.owned_keys.has(key) == (held.shared_keys.has(key) or held.awaited_keys.has(key))
  }
}

pub fn Holds.new() -> Holds { Holds {} }

// Ends, renews and starts holds, given the last two scans of the folder at `path`. Nothing else
// decides how long a hold lasts.
pub fn Holds.update(edit self, path: Path, before: Snapshot, after: Snapshot) {
  gone = find_gone(path, before, after)
  now = Clock.monotonic()

  // A file that goes before it's read may be any of the held ones, on the move again.
  if gone.any(name => before.is_waiting_to_read(name)) {
    for edit each in @all { each.since = now }
  } else {
    @all.retain(each => not each.is_over(before, after))
  }

  if not gone.is_empty() {
    owners = Owners.between(before, after)
    for name in gone { @all.push(owners.hold_for(name, before.key_of(name), now)) }
  }

  @kept = kept_by(@all)
}

// A hold is over once the files that were saved in its time have been read, however long that
// takes, unless a file that has taken its name is still waiting. A file is read by the second scan
// that sees it, so `after` has those that were saved by the time that `before` began.
fn Hold.is_over(self, before: Snapshot, after: Snapshot) -> Bool {
  caught_up_to = before.began else return false
  caught_up_to - @since >= hold_time and not after.is_waiting_to_read(@file_name)
}

fn kept_by(holds: [Hold]) -> KeptNames {
  claim covers_its_keys(result)

  var kept = KeptNames {}
  for each in holds {
    key = each.key else {
      kept.cover.unusable_files.add(each.file_name)
      continue
    }

    kept.cover.owned_keys.add(key)
    if each.shares_key { kept.shared_keys.add(key) } else { kept.awaited_keys.add(key) }
    short = short_name.key_of(each.file_name) else continue
    kept.short_names.owned.add(short)
    if each.shares_short_name { kept.short_names.shared.add(short) }
  }

  kept
}

// Returns the files that have gone from the folder at `path` between two scans.
fn find_gone(path: Path, before: Snapshot, after: Snapshot) -> List<Text> {
  listed = Set.of(after.file_names)
  var gone = List<Text>(), replaced = Map<Text, io.Stat>()
  for name in before.file_names {
    earlier = before.sightings.get(name) else {
      if not listed.has(name) { gone.push(name) }
      continue
    }

    match after.sightings.get(name) {
      some(stat) => if not stat.is_same_file(earlier) { replaced[name] = earlier }
      none => gone.push(name)
    }
  }

  if replaced.is_empty() { return gone }

  // One that was moved aside has gone, even if another already has its name. If there's no telling,
  // it's safer to say that it has.
  entries = io.list(path) catch _ { return gone + replaced.keys() }
  remaining = Set.of(entries.map(entry => (entry.stat.device, entry.stat.inode)))
  gone + replaced.filter((_, stat) => remaining.has((stat.device, stat.inode))).keys()
}

// The names of the whole files that have each FONT name and each short name.
type Owners { by_key: Map<Text, Set<Text>> = Map(), by_short_name: Map<Text, Set<Text>> = Map() }

// Counts the whole files that may have been in the folder together between two scans.
fn Owners.between(before: Snapshot, after: Snapshot) -> Owners {
  var owners = Owners {}
  for name in before.file_names {
    if before.key_of(name) is some(key) { owners.add(name, key) }
    if after.key_of(name) is some(key) { owners.add(name, key) }
  }

  owners
}

fn Owners.add(edit self, file_name: Str, key: Str) {
  @by_key.get_or_insert(key, Set()).add(file_name)
  short = short_name.key_of(file_name) else return
  @by_short_name.get_or_insert(short, Set()).add(file_name)
}

// A file that has a `key` has to be one of the owners.
fn Owners.hold_for(self, file_name: Str, key: Text?, since: MonotonicTime) -> Hold {
  shares_key = key is some(own) and @by_key[own].size > 1
  shares_short_name = key is not none
    and short_name.key_of(file_name) is some(short)
    and @by_short_name[short].size > 1
  Hold { file_name, key, shares_key, shares_short_name, since }
}
