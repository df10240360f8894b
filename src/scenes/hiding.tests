// A file that can't be used hides its namesakes in later catalogues.
import server/scenarios { main_host, remove_file, wait, write_file }
import ../main { with_files, with_rounds }
import ../testing/machine { make_link, move, removal_time, save }
import ../testing/proofing { connect_to_catalogues, drawings_by, opened_by }
import ../testing/samples {
  backup, bar_font, bold_name, old_rows_of_a, old_sketch, sketch, sketch_name,
}

type Slip = emptied | cut_short | copied | unreadable | linked_nowhere

test "a slip doesn't bring up an older round, but removing the draft does" with scenarios {
  slip = each(Slip.all)
  with_rounds(client => {
    client.choose(["top", "round1"])
    match slip {
      :emptied => write_file("fonts/sketch.bdf", "")
      :cut_short => write_file("fonts/sketch.bdf", sketch.replace("ENDFONT\n", ""))
      :copied => write_file("fonts/copy.bdf", sketch)
      :unreadable => main_host().edit_disk(disk => disk.denied.push("fonts/sketch.bdf"))
      :linked_nowhere => {
        remove_file("fonts/sketch.bdf")
        make_link("fonts/sketch.bdf", to: "nowhere")
      }
    }

    wait(2s)
    expect client.list_fonts("*") == [bold_name]
    expect client.refusal(client.open_request(1, "*medium*")) == (7, [])
    expect opened_by(connect_to_catalogues("b", ["round1"]), "*medium*") == "old Medium"
    expect opened_by(connect_to_catalogues("c", ["round1", "top"]), "*medium*") == "old Medium"

    main_host().edit_disk(disk => disk.denied.clear())
    move("fonts/sketch.bdf", "sketch.bdf")
    if slip is :copied { remove_file("fonts/copy.bdf") }
    wait(removal_time)
    expect opened_by(client, "*medium*") == "old Medium"
  })
}

test "a broken file hides only a file with exactly its name, and a folder hides nothing"
    with scenarios {
  with_rounds(client => {
    client.choose(["top", "round1"])
    for name in ["Bold.bdf", "other.bdf", "bold.bdf/bold.bdf", "Try/bold.bdf"] {
      _ = save(name, sketch.replace(sketch_name, bold_name).replace("ENDFONT\n", ""))
      expect client.list_fonts("*") == [bold_name, sketch_name]
    }

    // The name doesn't pass to a third catalogue either.
    _ = save("round0/heavy.bdf", backup(bold_name))
    client.choose(["Try", "round1", "round0"])
    expect client.list_fonts("*") == [sketch_name]
  })
}

test "a new file hides its namesake until it's read" with scenarios {
  with_rounds(client => {
    client.choose(["top", "round1"])
    for spaces in 0..10 {
      write_file("fonts/bold.bdf", bar_font("new", 3) + " ".repeat(spaces))
      wait(200ms)
    }

    expect client.list_fonts("*") == [sketch_name]
    wait(2s)
    expect client.list_fonts("*") == [bold_name, sketch_name, "new"]
  })
}

test "an older round under another file name is served once the draft is broken" with scenarios {
  with_files([("fonts/sketch.bdf", sketch), ("fonts/round1/sketch-v1.bdf", old_sketch)], () => {
    client = connect_to_catalogues("a", ["top", "round1"])
    expect opened_by(client, sketch_name) == "Medium"
    expect opened_by(client, "sketch-v1") == "Name error"

    _ = save("sketch.bdf", sketch.replace("ENDFONT\n", ""))
    expect drawings_by(client, [sketch_name, "sketch-v1"]) == [old_rows_of_a, old_rows_of_a]
    expect opened_by(client, "sketch") == "Name error"
  })
}
