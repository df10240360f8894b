// Generated files, folders and choices, compared with the model in src/testing/rounds.tests.
import server/scenarios { remove_file, wait, write_file }
import ../main { with_font }
import ../testing/client { Client, connect }
import ../testing/machine { make_folder, move, removal_time, save }
import ../testing/proofing { drawing_of_b, events, glimpse }
import ../testing/rounds { Face, File, Picks, Place }
import ../testing/samples { bar_font }

type Viewer = Int where 0 <= it < 2

type RoundStep =
  | save(File, Face?)  // A file with no face is broken.
  | remove(File)
  | move_out_or_back(Place)
  | choose(Viewer, Picks)

type RoundSteps = List<RoundStep> where it.size <= 8

fn titles_of(picks: Picks) -> List<Str> { picks.map(pick => pick?.title else "all") }

// Changes the model's disk and the server's alike. A folder that's been moved out can still change.
fn take_step(edit disk: rounds.Disk, step: RoundStep, width: Int) {
  match step {
    :save(file, face) => {
      write_file(path_of(file, disk), if face is some(it) { bar_font(it.name, width) } else { "" })
      disk.files[file] = if face is some(it) { :whole(it, width) } else { :broken }
    }
    :remove(file) => if disk.files.swap_remove(file) is not none {
      remove_file(path_of(file, disk))
    }
    :move_out_or_back(:top) | :choose(_, _) => {}
    :move_out_or_back(place) => if disk.folders.swap_remove(place) {
      move("fonts/{place.title}", "./{place.title}")
    } else {
      move("./{place.title}", "fonts/{place.title}")
      disk.folders.add(place)
    }
  }
}

fn path_of(file: File, disk: rounds.Disk) -> Text {
  if file.place is :top { return "fonts/{file.stem.file_name}" }
  "{if disk.has(file.place) { "fonts/" } else { "" }}{file.place.title}/{file.stem.file_name}"
}

// Opens each font that's listed, and returns its name and its bar's width.
fn widths_on_offer(client: Client) -> List<Text> {
  client.list_fonts("*").map(name => {
    seen = glimpse(client, name) else panic("a Name error")
    "{name} {seen.width_of_b}"
  })
}

fn expect_short_names(client: Client, disk: rounds.Disk, picks: Picks) {
  for name in ["one", "two"] {
    expect glimpse(client, name)?.width_of_b == disk.open(picks, name)
  }
}

test "each client's fonts and events agree with a plain model of the catalogues" (
  start: [Face?; 6],
  first_picks: [Picks; 2],
  steps: RoundSteps,
) with scenarios {
  with_font(bar_font("anchor", 1), :big, first => {
    remove_file("fonts/only.bdf")
    var disk = rounds.Disk { folders: Set.of([Place.early, Place.late]), files: Map() }
    for i, face in start {
      file = File { place: Place.all[i / 2], stem: rounds.Stem.all[i % 2] }
      take_step(edit disk, :save(file, face), 1 + i)
    }

    wait(removal_time)
    clients = [first, connect("b", :little)]
    var picks = first_picks
    for at, client in clients {
      client.choose(titles_of(picks[at]))
      expect client.exchange(client.about(6, 3)) == []
    }

    for i, step in steps {
      before = copy disk
      take_step(edit disk, step, 7 + i)
      if step is :choose(at, wanted) {
        if wanted.all(pick => disk.has(pick else :top)) {
          clients[at].choose(titles_of(wanted))
          picks[at] = wanted
        } else {
          expect clients[at].refusal(clients[at].choose_request(titles_of(wanted))) == (7, [])
        }
      }

      wait(if step is :remove(_) { removal_time } else { 1500ms })
      midway = before.on_the_way_to(disk)
      for at, client in clients {
        expect events(client) == before.events(midway, picks[at]) + midway.events(disk, picks[at])
        expect widths_on_offer(client) == disk.offer(picks[at]).map((face, n) => "{face.name} {n}")
        expect_short_names(client, disk, picks[at])
      }
    }

    expect drawing_of_b(first, 1) == ["#"]
  })
}

// Each of the nine files is missing, broken or whole.
test "short names agree with the plain model, in each order of the catalogues" (
  files: [(Bool, Face?); 9],
) with scenarios {
  with_font(bar_font("anchor", 1), :big, client => {
    remove_file("fonts/only.bdf")
    var disk = rounds.Disk { folders: Set.of([Place.early, Place.late]), files: Map() }
    for place in disk.folders { make_folder(place.title) }
    for i, (exists, face) in files {
      file = File { place: Place.all[i / 3], stem: rounds.Stem.all[i % 3] }
      if exists { take_step(edit disk, :save(file, face), 1 + i) }
    }

    wait(1500ms)
    for first in Place.all {
      for second in Place.all {
        picks: Picks = [first, second, none]
        client.choose(titles_of(picks))
        expect_short_names(client, disk, picks)
      }
    }
  })
}
