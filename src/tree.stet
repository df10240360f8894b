// Keeps the shelf in step with the fonts folder and the folders inside it.
import tasks
import ./catalogue { Catalogue }
import ./folder { Folder }
import ./font { Name }
import ./library { Library }
import ./link
import ./pattern
import ./shelf { Fonts }

const scan_interval = 500ms

pub type Tree {
  path: Path,
  folders: Map<Text, Folder>,  // by their catalogues' keys, including `top`
  skipped: Map<Text, Text> = Map(),  // why each name isn't a catalogue, as the log has said
  unlisted: Set<Text> = Set(),  // the keys of the subfolders that can't be listed
  is_stale: Bool = true,  // whether the shelf has yet to be given the catalogues
  shelved: ProofOnly<Map<Text, Frozen<Catalogue>>> = proof_only(Map()),  // the last ones put there
}
  claim @is_stale or are_kept_by(@shelved, @folders)
  claim every method except [publish, watch] { identical(@shelved, old @shelved) }

spec fn are_kept_by(catalogues: Map<Text, Frozen<Catalogue>>, folders: Map<Text, Folder>) -> Bool {
  (every key, _ in catalogues { folders.has(key) }) and every key, each in folders {
    catalogues.get(key) is some(found) and identical(found, each.catalogue)
  }
}

// Puts the fonts on the shelf, and fails if the fonts folder can't be listed.
pub fn load(path: Path) -> Tree {
  var tree = Tree { path, folders: Map() }
  tree.folders[library.top] = Folder(path, concat([library.top]), prefix: "")

  // Files are read at once. The second scan finds any file that was renamed while the first was
  // reading others.
  for _ in 0..2 { tree.scan(must_settle: false) }
  tree.publish()
  tree
}

// Runs until it's canceled. While the fonts folder can't be listed, the shelf stays as it is.
pub fn Tree.watch(edit self) {
  var is_failing = false
  while tasks.sleep(scan_interval) is :woke {
    @scan(must_settle: true) catch e {
      if not is_failing and not tasks.is_canceled() { Log.line("can't look for new drafts: {e}") }
      is_failing = true
      continue
    }

    is_failing = false
    if not tasks.is_canceled() { @publish() }
  }
}

fn Tree.scan(edit self, must_settle: Bool) {
  // No subfolder, whatever is wrong with it, stops the others from being read.
  claim if fails { Folder.scan.calls.size == 1 }

  others = @folders[library.top].scan(must_settle)
  var subfolders = @find_subfolders(others)
  subfolders.skip_bad_names()
  @log_skipped(subfolders.skipped)
  @keep_subfolders(subfolders.names)

  var unlisted = Set<Text>()
  for key, edit subfolder in @folders {
    if key == library.top { continue }
    _ = subfolder.scan(must_settle) catch e {
      if not @unlisted.has(key) and not tasks.is_canceled() {
        Log.line("can't look for new drafts in {subfolder.prefix()}: {e}")
      }

      unlisted.add(key)
      continue
    }
  }

  @unlisted = unlisted
}

// The folders in the fonts folder, as they're spelled, and why each one that's left out is.
type Subfolders { names: Set<Text> = Set(), skipped: Map<Text, Text> = Map() }

fn Tree.find_subfolders(self, names: [Text]) -> Subfolders {
  var found = Subfolders {}
  for name in names {
    _ = tasks.yield_now()
    path: Path = "{@path}/{name}"
    match link.follow(path) {
      :folder => found.names.add(name)

      // A real folder that can't be looked at stays, like one that can't be listed.
      :unreachable(_) if @has_subfolder(name) and not link.is_link(path) => found.names.add(name)
      :unreachable(reason) => found.skipped[name] = reason
      :file(_) | :missing => {}
    }
  }

  found
}

// Whether a subfolder with exactly this spelling is a catalogue already.
fn Tree.has_subfolder(self, name: Str) -> Bool {
  key = pattern.key_of(name)
  key != library.top and @folders.get(key) is some(known) and known.catalogue.name == name.bytes
}

fn Subfolders.skip_bad_names(edit self) {
  var counts = Map<Text, Int>()
  for name in @names { counts.increment(pattern.key_of(name)) }
  for name in @names {
    if fault_of(name, counts) is some(fault) { @skipped[name] = fault }
  }

  @names.retain(name => not @skipped.has(name))
}

// Says why a folder can't be a catalogue. `counts` has how many folders have each key.
fn fault_of(name: Str, counts: Map<Text, Int>) -> Str? {
  key = pattern.key_of(name)
  if not pattern.is_plain(name) {
    "a catalogue's name may have only ASCII letters, digits, spaces, dots, _ and -"
  } else if Name.of(copy name.bytes) is none {
    "the protocol allows a name only 255 bytes"
  } else if key == library.all or key == library.top {
    "the names all and top are reserved"
  } else if counts[key] > 1 {
    "another folder has the same name, ignoring case"
  } else {
    none
  }
}

// Logs each reason that's new since the last scan.
fn Tree.log_skipped(edit self, take skipped: Map<Text, Text>) {
  for name, reason in skipped {
    if @skipped.get(name) != reason and not tasks.is_canceled() {
      Log.line("skipping {name}: {reason}")
    }
  }

  @skipped = skipped
}

// Forgets the subfolders that aren't among `names`, and starts on those that are new.
fn Tree.keep_subfolders(edit self, names: Set<Text>) {
  // This goes by spelling and not by key, so a folder whose case has changed is a new catalogue.
  count = @folders.size
  @folders.retain(
    (key, known) => key == library.top or names.has(known.catalogue.name.utf8_lossy())
  )
  if @folders.size != count { @is_stale = true }

  for name in names {
    key = pattern.key_of(name)
    if @folders.has(key) { continue }
    @folders[key] = Folder("{@path}/{name}", copy name.bytes, prefix: "{name}/")
    @is_stale = true
  }
}

// The catalogues change together, so that a file moved between two doesn't uncover a third's.
fn Tree.publish(edit self) {
  // The shelf has just the folders' catalogues. It's replaced unless it has those already.
  claim are_kept_by(@shelved, @folders)
  claim every Fonts.replace(next) returned _ { identical(next.catalogues, @shelved) }
  claim Fonts.replace called or identical(@shelved, old @shelved)

  var catalogues = Map<Text, Frozen<Catalogue>>()
  for key, edit each in @folders {
    invariant @is_stale or are_kept_by(@shelved, @folders)
    invariant every done, _ in catalogues { @folders.has(done) }
    invariant every done, known in @folders {
      _rest.has(done) or (catalogues.get(done) is some(found) and identical(found, known.catalogue))
    }

    if each.publish() { @is_stale = true }
    catalogues[key] = each.catalogue
  }

  if @is_stale {
    @shelved = proof_only(catalogues)
    Fonts.replace(Frozen.of(Library.of(catalogues)))
  }

  @is_stale = false
}
