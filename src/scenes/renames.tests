// Files that are renamed, moved, saved by way of another name or removed, and the holds that keep
// old drawings from clients meanwhile.
import system
import server/scenarios { checkpoint, remove_file, wait, write_file }
import ../main { with_files, with_rounds, with_sample }
import ../testing/client { Client, connect }
import ../testing/machine { lines_logged, make_folder, move, removal_time, save, time_since }
import ../testing/proofing {
  connect_to_catalogues, drawings_by, events, font_property, opened_by, rows_of,
}
import ../testing/samples {
  backup, bar_font, old_rows_of_a, old_sketch, rows_of_a, sketch, sketch_name, weight,
}

// Keeps opening `names` for this long, and returns each A that it gets.
fn drawings_during(time: Duration, client: Client, names: [Str]) -> Set<Text> {
  start = checkpoint()
  var drawings = Set<Text>()
  while time_since(start) < time { drawings.extend(drawings_by(client, names)) }
  drawings
}

// Makes a change while the server is held up at big.bdf, having already listed its folder.
fn during_slow_scan(delay: Duration, change: fn()) {
  write_file("fonts/big.bdf", bar_font("big", 16))
  wait(500ms)  // One scan sees it, and the next reads it.
  scenarios.set_disk_fault(:stalled("fonts/big.bdf"))
  wait(600ms)
  change()
  wait(delay)
  scenarios.set_disk_fault(:ok)
}

test "what a file hid stays hidden for two seconds after it goes, and is served within five"
    with scenarios {
  with_files([("fonts/v2.bdf", sketch), ("fonts/round1/sketch.bdf", old_sketch)], () => {
    make_folder("a")
    (client, other) = (connect_to_catalogues("a", ["all"]), connect_to_catalogues("b", ["round1"]))
    move("fonts/v2.bdf", "fonts/a/v2.bdf")
    expect drawings_during(5s, client, [sketch_name]).keys() == [rows_of_a]
    expect opened_by(client, "*medium*") == "Medium"

    remove_file("fonts/a/v2.bdf")
    expect not drawings_during(1500ms, client, [sketch_name]).has(old_rows_of_a)
    expect client.list_fonts("*") == [] and drawings_by(other, [sketch_name]) == [old_rows_of_a]
    expect drawings_during(400ms, client, [sketch_name, "sketch"]).is_empty()
    wait(2500ms)
    expect opened_by(client, "*medium*") == "old Medium"
  })
}

test "a draft that's renamed, and renamed back, doesn't wait for a hold" with scenarios {
  with_sample(client => {
    move("fonts/sketch.bdf", "fonts/final.bdf")
    wait(1100ms)
    expect drawings_by(client, ["final"]) == [rows_of_a]
    move("fonts/final.bdf", "fonts/sketch.bdf")
    wait(1100ms)
    expect drawings_by(client, ["sketch"]) == [rows_of_a]
  })
}

test "a file that never settles doesn't keep a name from being served again" with scenarios {
  with_sample(client => {
    _ = save("sketch_old.bdf", old_sketch)
    remove_file("fonts/sketch_old.bdf")
    for size in 0..25 {
      write_file("fonts/slow.bdf", sketch[..size])
      wait(200ms)
    }

    expect client.list_fonts("*") == [sketch_name]
  })
}

test "if a backup is removed as its draft is saved, the name waits for the hold" with scenarios {
  with_files([("fonts/sketch.bdf", sketch), ("fonts/backup.bdf", old_sketch)], () => {
    client = connect("a", :big)
    remove_file("fonts/backup.bdf")
    write_file("fonts/sketch.bdf", concat([sketch, "\n"]))
    expect drawings_during(2s, client, [sketch_name]).is_empty()
    expect drawings_during(removal_time - 2s, client, [sketch_name]).keys() == [rows_of_a]
  })
}

test "a catalogue that's moved away holds nothing back" with scenarios {
  with_files([("fonts/a/sketch.bdf", sketch), ("fonts/round1/sketch.bdf", old_sketch)], () => {
    client = connect_to_catalogues("a", ["a", "round1"])
    expect opened_by(client, sketch_name) == "Medium"
    move("fonts/a", "a")
    wait(1500ms)
    expect drawings_by(client, ["sketch", sketch_name]) == [old_rows_of_a, old_rows_of_a]
    expect client.chosen() == ["a", "round1"]
  })
}

test "a whole file that's removed during a scan doesn't hide another font by its file name"
    with scenarios {
  light = weight("Light")
  with_files([("fonts/sketch.bdf", sketch), ("fonts/round1/sketch.bdf", light)], () => {
    client = connect_to_catalogues("a", ["top", "round1"])
    during_slow_scan(100ms, () => remove_file("fonts/sketch.bdf"))
    start = checkpoint()
    while time_since(start) < removal_time { expect client.list_fonts("*-light-*").size == 1 }
  })
}

test "a backup isn't served for a moment when its draft is renamed" with scenarios {
  with_sample(client => {
    _ = save("sketch_old.bdf", old_sketch)
    expect client.exchange(client.about(6, 2)) == []

    remove_file("fonts/sketch.bdf")
    _ = save("sketch_new.bdf", sketch)
    expect events(client) == []
    expect client.list_fonts("*") == []
  })
}

test "a name stays withdrawn while its files are renamed at scan after scan" with scenarios {
  with_sample(client => {
    _ = save("0.bdf", sketch)
    _ = save("1.bdf", old_sketch)
    remove_file("fonts/sketch.bdf")
    expect client.exchange(client.about(6, 2)) == []
    for i in 0..6 {
      remove_file("fonts/{i}.bdf")
      write_file("fonts/{i + 2}.bdf", sketch)
      wait(500ms)
    }

    expect events(client) == []
  })
}

test "a backup isn't served when its draft is renamed during a slow scan" with scenarios {
  delay = each(100ms, 10s)
  with_files([("fonts/sketch.bdf", sketch), ("fonts/backup.bdf", old_sketch)], () => {
    client = connect("a", :big)
    during_slow_scan(delay, () => move("fonts/sketch.bdf", "fonts/final.bdf"))
    expect drawings_during(5s, client, [sketch_name]).is_empty()

    // Nor was it served while the client wasn't asking, or the log would have said so.
    expect lines_logged("serving backup.bdf").all(line => line.contains("not serving"))
  })
}

test "an older round isn't offered for a moment when the draft is renamed or moved" with scenarios {
  destination = each("sketch2.bdf", "Try/sketch.bdf")
  with_rounds(client => {
    client.choose(["top", "Try", "round1"])
    move("fonts/sketch.bdf", Path.inside("fonts", destination) else panic("not a path"))
    for id in 1..=8 {
      if client.exchange(client.open_request(id, "*medium*"))[0].kind == 0 {
        expect rows_of(client, 'A', id) == rows_of_a
      }
    }

    // `top` holds the name back from later catalogues for a while.
    if destination.starts_with("Try/") { wait(3s) }
    expect opened_by(client, "*medium*") == "Medium"
  })
}

test "an older round isn't served when the draft is renamed or moved during a slow scan"
    with scenarios {
  (is_move, delay) = (each(false, true), each(100ms, 10s))
  (from, to) = if is_move {
    ("fonts/b/sketch.bdf", "fonts/sketch.bdf")
  } else {
    ("fonts/sketch.bdf", "fonts/final.bdf")
  }

  with_files(
    [(from, sketch), ("fonts/b/notes", ""), ("fonts/round1/sketch.bdf", old_sketch)],
    () => {
      client = connect_to_catalogues("a", ["top", "b", "round1"])
      during_slow_scan(delay, () => move(system.any_path(from), system.any_path(to)))
      expect drawings_during(5s, client, [sketch_name, "sketch"]).keys() == [rows_of_a]
      expect opened_by(client, "*medium*") == "Medium"
    },
  )
}

test "an older round isn't served during a save that moves the draft aside" with scenarios {
  (gap, ending) = (each(100ms, 600ms, 1500ms), each("ENDFONT", ""))
  draft = sketch.replace("ENDFONT", ending)
  with_files([("fonts/sketch.bdf", draft), ("fonts/round1/sketch.bdf", old_sketch)], () => {
    client = connect_to_catalogues("a", ["top", "round1"])
    move("fonts/sketch.bdf", "fonts/sketch.bdf~")
    expect not drawings_during(gap, client, [sketch_name, "sketch"]).has(old_rows_of_a)
    write_file("fonts/sketch.bdf", sketch)
    for time in [1200ms, 3s] {
      expect drawings_during(time, client, [sketch_name, "sketch"]).keys() == [rows_of_a]
    }
  })
}

test "an older round isn't served when the draft is renamed and saved again" with scenarios {
  offset = 100ms * each(0..5)
  with_files([("fonts/sketch.bdf", sketch), ("fonts/round1/sketch.bdf", old_sketch)], () => {
    client = connect_to_catalogues("a", ["top", "round1"])
    wait(offset)
    move("fonts/sketch.bdf", "fonts/final.bdf")
    expect not drawings_during(550ms, client, [sketch_name]).has(old_rows_of_a)
    write_file("fonts/final.bdf", concat([sketch, "\n"]))
    expect drawings_during(4s, client, [sketch_name]).keys() == [rows_of_a]
  })
}

test "a short name follows a rename, and an open font stays as it was" with scenarios {
  with_rounds(client => {
    client.open(1, "sketch")
    expect client.exchange(client.about(6, 3)) == []
    other = connect("b", :big)
    move("fonts/sketch.bdf", "fonts/sketch 2.v1.bdf")
    wait(2s)
    expect opened_by(other, "sketch 2.v1") == "Medium"
    for name in ["sketch", "sketch 2"] { expect opened_by(other, name) == "Name error" }
    expect events(client) == ["fonts deleted", "fonts added"]
    expect rows_of(client, 'A') == rows_of_a
  })
}

test "a short name doesn't open another file for a moment when its own is respelled"
    with scenarios {
  has_twin = each(false, true)
  with_rounds(client => {
    client.choose(["top", "round1"])
    _ = save("round1/sketch.bdf", weight("Light"))
    if has_twin { _ = save("SKETCH.bdf", weight("Wide")) }

    move("fonts/sketch.bdf", "fonts/Sketch.bdf")
    for id in 1..=8 {
      if client.exchange(client.open_request(id, "sketch"))[0].kind == 0 {
        expect not has_twin and font_property(client, id) == sketch_name
      }
    }

    wait(2s)
    expect opened_by(client, "sketch") == if has_twin { "Name error" } else { "Medium" }
  })
}

test "a short name goes with its file, even if no font changes" with scenarios {
  with_rounds(client => {
    client.choose(["top", "round1"])
    for name in ["copy.bdf", "bold.bdf"] { _ = save(name, sketch) }
    expect opened_by(client, "bold") == "Name error"

    remove_file("fonts/bold.bdf")
    wait(removal_time)
    expect opened_by(client, "bold") == "Bold"
  })
}

// The ways in which b/sketch.bdf keeps an old drawing from a client that asks for it by `asked`.
table Rival | file: Str                 | font: Str | asked: Str {
  backup    | "fonts/b/backup.bdf"      | "draft"   | "backup"
  round     | "fonts/round1/v1.bdf"     | "draft"   | "v1"
  twin      | "fonts/b/SKETCH.bdf"      | "other"   | "sketch"
  namesake  | "fonts/round1/Sketch.bdf" | "other"   | "sketch"
  stand_in  | "fonts/round1/draft.bdf"  | "other"   | "draft"
}

type Upheaval = rename | rename_often | move_earlier | move_later | save_aside | save_aside_slowly

fn expect_kept_throughout(
  rival: Rival,
  upheaval: Upheaval,
  offset: Duration,
  gap: Duration,
  is_scan_slow: Bool,
) {
  (draft, older) = (sketch.replace(sketch_name, "draft"), backup(rival.font))
  names: List<Str> = ["draft", rival.asked]
  destination: Path = match upheaval {
    :rename | :rename_often => "fonts/b/sketch.BDF"
    :move_earlier => "fonts/sketch.bdf"
    :move_later => "fonts/c/sketch.bdf"
    :save_aside | :save_aside_slowly => "fonts/b/sketch.bdf~"
  }

  with_files(
    [("fonts/b/sketch.bdf", draft), ("fonts/c/notes", ""), (rival.file, older.bytes)],
    () => {
      client = connect_to_catalogues("a", ["all"])
      expect not drawings_during(100ms + offset, client, names).has(old_rows_of_a)
      if is_scan_slow and upheaval is not :save_aside | :save_aside_slowly {
        during_slow_scan(gap * 3, () => move("fonts/b/sketch.bdf", destination))
      } else {
        move("fonts/b/sketch.bdf", destination)
      }

      var seen = Set<Text>()
      match upheaval {
        :save_aside | :save_aside_slowly => {
          if upheaval is :save_aside_slowly { write_file("fonts/b/sketch.bdf", draft[..100]) }
          seen.add_all(drawings_during(gap, client, names))
          write_file("fonts/b/sketch.bdf", draft)
        }
        :rename_often => for _ in 0..4 {
          seen.add_all(drawings_during(500ms, client, names))
          move(destination, "fonts/b/sketch.Bdf")
          seen.add_all(drawings_during(500ms, client, names))
          move("fonts/b/sketch.Bdf", destination)
        }
        else => {}
      }

      seen.add_all(drawings_during(5s, client, names))
      expect drawings_by(client, names).has(old_rows_of_a) or not seen.has(old_rows_of_a)
    },
  )
}

type Tenths = Int where 0 <= it <= 18

test "a drawing that's kept from a client before and after a change is kept throughout" (
  offset: Tenths,
  gap: Tenths,
  is_scan_slow: Bool,
  rival: Rival,
  upheaval: Upheaval,
) with scenarios {
  expect_kept_throughout(rival, upheaval, 100ms * offset, 100ms * gap, is_scan_slow)
}

test "each kind of old drawing is kept throughout each kind of change" with scenarios {
  expect_kept_throughout(each(Rival.all), each(Upheaval.all), 0s, 1800ms, is_scan_slow: false)
}

test "no short name stands in for a font that's renamed back and forth" with scenarios {
  expect_kept_throughout(:stand_in, :rename_often, 1600ms, 1800ms, is_scan_slow: true)
}
