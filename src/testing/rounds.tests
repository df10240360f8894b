// A plain model of the rules for catalogues and short names, as README.md and NOTES.md give them.
// It shares no code with the server.

// With so few of each, steps often meet on the same one. `top` isn't a folder, and the others are
// in listing order, which isn't that of their bytes.
pub table Place | title: Str {
  top           | "top"
  early         | "early"
  late          | "Late"
}

pub table Stem | file_name: Str | short_name: Str {
  one          | "one.bdf"      | "one"
  two          | "two.bdf"      | "two"
  twin         | "One.BDF"      | "one"
}

pub type Face = ant | bee
pub data File { place: Place, stem: Stem }

// `width` tells one save from another.
pub type Contents = whole(Face, width: Int) | broken | unread

pub data Disk { folders: Set<Place>, files: Map<File, Contents> }

// None stands for `all`.
pub type Picks = List<Place?> where it.size <= 3

pub fn Disk.has(self, place: Place) -> Bool { place is :top or @folders.has(place) }

fn Disk.places(self, picks: Picks) -> List<Place> {
  var places = List<Place>()
  for pick in picks {
    for place in Place.all {
      if (pick is none or pick == place) and @has(place) { places.push_unique(place) }
    }
  }

  if picks.is_empty() { places.push(:top) }
  places
}

// Returns the width of each font that a client can open.
pub fn Disk.offer(self, picks: Picks) -> Map<Face, Int> {
  places = @places(picks)
  var offer = Map<Face, Int>()
  for face in Face.all {
    at = places.find_where(place => not @whole_files(place, face).is_empty()) else continue
    [(stem, width)] = @whole_files(places[at], face) else continue
    is_hidden =
      places[..at].any(place => @files.get(File { place, stem }) is some(:broken | :unread))
    if not is_hidden { offer[face] = width }
  }

  offer
}

// Returns the width of the font that a short name opens.
pub fn Disk.open(self, picks: Picks, short_name: Str) -> Int? {
  for place in @places(picks) {
    files = Face.all.flat_map(face => @whole_files(place, face))
    match files.filter(((stem, _)) => stem.short_name == short_name) {
      [] => {}
      [(_, width)] if @offer(picks).values().has(width) => return width
      else => return none
    }
  }

  none
}

fn Disk.whole_files(self, place: Place, face: Face) -> List<(Stem, Int)> {
  Stem.all.filter_map(stem => match @files.get(File { place, stem }) {
    some(:whole(own, width)) if own == face => (stem, width)
    else => none
  })
}

// Returns what the server knows once it has seen `next`, but has yet to read anything.
pub fn Disk.on_the_way_to(self, next: Disk) -> Disk {
  var files = Map<File, Contents>()
  for file, _ in next.files {
    files[file] = if @has(file.place) { @files.get(file) else :unread } else { :unread }
  }

  Disk { folders: next.folders, files }
}

// Returns the events that a client should get if the server goes from this to `next` in one scan.
pub fn Disk.events(self, next: Disk, picks: Picks) -> List<Text> {
  (before, after) = (@offer(picks).entry_list(), next.offer(picks).entry_list())
  is_added = after.any(font => not before.has(font))
  is_deleted = before.any(font => not after.has(font))

  // A removed file's font goes at once, and what it hid comes later.
  if @files.any((file, _) => not next.files.has(file)) {
    return event("fonts", false, is_deleted) + event("fonts", is_added, false)
  }

  event("catalogues", not @folders.has_all(next.folders), not next.folders.has_all(@folders))
    + event("fonts", is_added, is_deleted)
}

table event(topic: Str, is_added: Bool, is_deleted: Bool) -> List<Text> {
  _ | false | false => []
  _ | true  | false => ["{topic} added"]
  _ | false | true  => ["{topic} deleted"]
  _ | true  | true  => ["{topic} added deleted"]
}
