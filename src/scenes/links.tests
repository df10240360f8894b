// Symbolic links to folders and to files.
import system
import server/scenarios { checkpoint, wait }
import ../main { before_start, start_server, with_files }
import ../testing/machine { count_logged, make_folder, make_link, point_link }
import ../testing/proofing { connect_to_catalogues, events, opened_by, rows_of }
import ../testing/samples { old_rows_of_a, old_sketch, sketch, sketch_name }

test "a catalogue is deleted while its link leads outside or can't be followed" with scenarios {
  targets: List<Path> = ["../round2", "current", "nowhere"]
  target = targets[each(0..targets.size)]
  with_files([("fonts/round1/sketch.bdf", old_sketch), ("round2/sketch.bdf", sketch)], () => {
    point_link("fonts/current", to: "round1")
    wait(2s)
    client = connect_to_catalogues("a", ["current"])
    expect client.exchange(client.about(6, 3)) == []
    client.open(1, "sketch")

    point_link("fonts/current", to: target)
    wait(2s)
    expect events(client) == ["catalogues deleted", "fonts deleted"]
    expect client.list_catalogues("*") == ["all", "round1", "top"]
    expect client.refusal(client.choose_request(["current"])) == (7, [])
    expect opened_by(client, "sketch") == "Name error" and rows_of(client, 'A') == old_rows_of_a
    expect count_logged("skipping current") == 1

    point_link("fonts/current", to: "round1")
    wait(2s)
    expect events(client) == ["catalogues added", "fonts added"]
    expect opened_by(client, "sketch") == "old Medium"
  })
}

// Where a link to a folder or to a file may lead, and what a client should then get through it.
table Target | folder: Str       | file: Str              | font: Str {
  older      | "round1"          | "round1/sketch.bdf"    | "old Medium"
  newer      | "round2"          | "round2/sketch.bdf"    | "Medium"
  outside    | "../round3"       | "../round3/sketch.bdf" | "Name error"
  back_in    | "../fonts/round2" | "../fonts/draft"       | "Name error"
  itself     | "current"         | "sketch.bdf"           | "Name error"
  nowhere    | "nowhere"         | "nowhere"              | "Name error"
  past_file  | "draft/round1"    | "draft/sketch.bdf"     | "Name error"
}

test "what a link gives depends on where it leads, and not on where it led" with scenarios {
  (is_folder, first, second) = (each(true, false), each(Target.all), each(Target.all))
  files: List<(Str, [u8])> = [
    ("fonts/draft", sketch),
    ("fonts/round1/sketch.bdf", old_sketch),
    ("fonts/round2/sketch.bdf", sketch),
    ("round3/sketch.bdf", sketch),
  ]
  with_files(files, () => {
    link: Path = if is_folder { "fonts/current" } else { "fonts/sketch.bdf" }
    point_link("fonts/current", to: "round1")
    wait(2s)
    client = connect_to_catalogues("a", [if is_folder { "current" } else { "top" }])
    for i, target in [first, second] {
      since = checkpoint()
      point_link(link, to: system.any_path(if is_folder { target.folder } else { target.file }))
      wait(2s)
      for name in [sketch_name, "sketch"] { expect opened_by(client, name) == target.font }

      // The log names the link once, when it stops giving a font.
      if i == 0 or first.font != "Name error" {
        complaint = if is_folder { "skipping current: " } else { "not serving sketch.bdf: " }
        expect count_logged(complaint, since) == Int(target.font == "Name error")
      }

      if is_folder {
        expect client.list_catalogues("current").is_empty() == (target.font == "Name error")
      }
    }
  })
}

test "a link that leads nowhere is logged once, unless its name is ignored" with scenarios {
  is_before_start = each(true, false)
  files: List<(Str, [u8])> = [("fonts/round1/sketch.bdf", old_sketch)]
  links: List<Path> = [
    "fonts/current", "fonts/sketch.bdf", "fonts/.#sketch.bdf", "fonts/round1/bold.bdf",
    "fonts/round1/deep",
  ]
  before_start(files, () => {
    if not is_before_start { start_server() }

    for link in links { make_link(link, to: "nowhere") }
    if is_before_start { start_server() }

    wait(5s)
    for line in ["skipping current", "not serving sketch.bdf", "not serving round1/bold.bdf"] {
      expect count_logged(line) == 1
    }

    expect count_logged("the link leads nowhere") == 3
    expect count_logged(".#sketch.bdf") == 0 and count_logged("deep") == 0
    expect opened_by(connect_to_catalogues("a", ["top", "round1"]), "sketch") == "Name error"
  })
}

test "one round can't link to another's file" with scenarios {
  with_files([("fonts/round1/sketch.bdf", old_sketch)], () => {
    make_folder("round2")
    make_link("fonts/round2/sketch.bdf", to: "../round1/sketch.bdf")
    wait(2s)
    expect connect_to_catalogues("a", ["round2"]).list_fonts("*") == []
    expect count_logged("not serving round2/sketch.bdf") == 1
    expect opened_by(connect_to_catalogues("b", ["round2", "round1"]), "sketch") == "Name error"
    expect opened_by(connect_to_catalogues("c", ["round1"]), "sketch") == "old Medium"
  })
}
