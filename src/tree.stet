// Keeps the shelf in step with the fonts folder and the folders inside it.
import tasks
import ./catalogue { Catalogue }
import ./folder { Folder }
import ./font { Name }
import ./library { Library }
import ./link
import ./pattern
import ./shelf { Fonts }

const scan_interval = 500ms

pub type Tree {
  path: Path,
  folders: Map<Text, Folder>,  // by their catalogues' keys, including `top`
  skipped: Map<Text, Text> = Map(),  // why each name isn't a catalogue, as the log has said
  unlisted: Set<Text> = Set(),  // the keys of the subfolders that can't be listed
  is_stale: Bool = true,  // whether the shelf has yet to be given the catalogues
  shelved: ProofOnly<Map<Text, Frozen<Catalogue>>> = proof_only(Map()),  // the last ones put there
}
  claim @is_stale or are_kept_by(@shelved, @folders)
  claim every method except [publish, watch] { identical(@shelved, old @shelved) }

spec fn are_kept_by(catalogues: Map<Text, Frozen<Catalogue>>, folders: Map<Text, Folder>) -> Bool {
  (every key, _ in catalogues { folders.has(key) }) and every key, each in folders {
    catalogues.get(key) is some(found) and identical(found, each.catalogue)
  }
}

// Puts the fonts on the shelf, and fails if the fonts folder can't be listed.
pub fn load(path: Path) -> Tree {
  var tree = Tree { path, folders: Map() }
  tree.folders[library.top] = Folder(path, concat([library.top]), prefix: "")

  // The second scan finds any file that was renamed while the first was reading others.
  for _ in 0..2 { tree.scan(is_first: true) }
  tree.publish()
  tree
}

// Runs until it's canceled. While the fonts folder can't be listed, the shelf stays as it is.
pub fn Tree.watch(edit self) {
  var is_failing = false
  while tasks.sleep(scan_interval) is :woke {
    @scan(is_first: false) catch e {
      if not is_failing and not tasks.is_canceled() { Log.line("can't look for new drafts: {e}") }
      is_failing = true
      continue
    }

    is_failing = false
    if not tasks.is_canceled() { @publish() }
  }
}

fn Tree.scan(edit self, is_first: Bool) {
  // No subfolder, whatever is wrong with it, stops the others from being read.
  claim if fails { Folder.scan.calls.size == 1 }

  others = @folders[library.top].scan(is_first)
  @keep_subfolders(@find_subfolders(others))

  var unlisted = Set<Text>()
  for key, edit subfolder in @folders {
    if key == library.top { continue }
    _ = subfolder.scan(is_first) catch e {
      if not @unlisted.has(key) and not tasks.is_canceled() {
        Log.line("can't look for new drafts in {subfolder.prefix}: {e}")
      }

      unlisted.add(key)
      continue
    }
  }

  @unlisted = unlisted
}

// Returns those of `names` that are catalogues, and logs each new reason why one is skipped.
fn Tree.find_subfolders(edit self, names: [Text]) -> Set<Text> {
  var found = Set<Text>(), counts = Map<Text, Int>(), skipped = Map<Text, Text>()
  for name in names {
    _ = tasks.yield_now()
    path: Path = "{@path}/{name}"
    is_folder = (link.follow(path)?.kind is some(:folder)) catch e {
      // A real folder that can't be looked at stays, like one that can't be listed.
      stays = @folders.any((_, known) => known.prefix == prefix_of(name)) and not link.is_at(path)
      if not stays { skipped[name] = e.reason }
      stays
    }

    if is_folder {
      found.add(name)
      counts.increment(name.lower_ascii())
    }
  }

  for name in found {
    if fault_of(name, counts[name.lower_ascii()]) is some(fault) { skipped[name] = fault }
  }

  for name, reason in skipped {
    if @skipped.get(name) != reason and not tasks.is_canceled() {
      Log.line("skipping {name}: {reason}")
    }
  }

  @skipped = skipped
  found.filter(name => not @skipped.has(name))
}

// Says why a folder can't be a catalogue. `count` is how many have its name, ignoring case.
fn fault_of(name: Str, count: Int) -> Str? {
  if not pattern.is_plain(name) {
    "a catalogue's name may have only ASCII letters, digits, spaces, dots, _ and -"
  } else if Name.of(copy name.bytes) is none {
    "the protocol allows a name only 255 bytes"
  } else if name.lower_ascii() is "all" | "top" {
    "the names all and top are reserved"
  } else if count > 1 {
    "another folder has the same name, ignoring case"
  } else {
    none
  }
}

fn prefix_of(subfolder: Str) -> Text { "{subfolder}/" }

// Forgets the subfolders that aren't among `names`, and starts on those that are new.
fn Tree.keep_subfolders(edit self, names: Set<Text>) {
  prefixes = Set.of(names.map(name => prefix_of(name)))
  count = @folders.size
  @folders.retain((key, known) => key == library.top or prefixes.has(known.prefix))
  if @folders.size != count { @is_stale = true }

  for name in names {
    key = pattern.key_of(name)
    if @folders.has(key) { continue }
    @folders[key] = Folder("{@path}/{name}", copy name.bytes, prefix_of(name))
    @is_stale = true
  }
}

// The catalogues change together, so that a file moved between two doesn't uncover a third's.
fn Tree.publish(edit self) {
  // The shelf has just the folders' catalogues. It's replaced unless it has those already.
  claim are_kept_by(@shelved, @folders)
  claim every Fonts.replace(next) returned _ { identical(next.catalogues, @shelved) }
  claim Fonts.replace called or identical(@shelved, old @shelved)

  var catalogues = Map<Text, Frozen<Catalogue>>()
  for key, edit each in @folders {
    invariant @is_stale or are_kept_by(@shelved, @folders)
    invariant every done, _ in catalogues { @folders.has(done) }
    invariant every done, known in @folders {
      _rest.has(done) or (catalogues.get(done) is some(found) and identical(found, known.catalogue))
    }

    if each.publish() { @is_stale = true }
    catalogues[key] = each.catalogue
  }

  if @is_stale {
    @shelved = proof_only(catalogues)
    Fonts.replace(Frozen.of(Library.of(catalogues)))
  }

  @is_stale = false
}
