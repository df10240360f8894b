// Files in one catalogue that share a FONT name.
import server/scenarios { remove_file, wait, write_file }
import ../main { with_files, with_sample }
import ../testing/client { connect }
import ../testing/machine { lines_logged, removal_time, save }
import ../testing/proofing { drawing_of_b, events, rows_of }
import ../testing/samples { backup, bar_font, rows_of_a, sketch, sketch_name }

test "files that share a name at the start are each logged once, and the last one left is served"
    with scenarios {
  files: List<(Str, [u8])> = [
    ("fonts/a.bdf", bar_font("wide", 1)),
    ("fonts/b.bdf", bar_font("Wide", 2)),
    ("fonts/c.bdf", bar_font("WIDE", 3)),
  ]
  with_files(files, () => {
    client = connect("a", :big)
    wait(5s)
    problems = lines_logged("serving")
    expect problems.size == 3
    for i, (file, other) in [("a", "c"), ("b", "a"), ("c", "a")] {
      expect problems[i].contains("not serving {file}.bdf: \"{other}.bdf has the same FONT name")
    }

    for file in ["a", "b"] {
      expect client.list_fonts("*") == []
      remove_file("fonts/{file}.bdf")
      wait(removal_time)
    }

    expect client.list_fonts("wide") == ["WIDE"]
  })
}

// What's done to a backup so that it no longer shares its draft's name.
type Remedy = removed | given_another_name | broken

test "neither a draft nor its backup is served, until just one is whole and has the name"
    with scenarios {
  with_sample(client => {
    _ = save("other.bdf", bar_font("other", 3))
    client.open(1, sketch_name)
    expect client.exchange(client.about(6, 2)) == []

    twin = backup(sketch_name.upper_ascii())
    logged = save("sketch copy.bdf", twin)
    expect events(client) == ["fonts deleted"]
    expect client.list_fonts("*") == ["other"]
    client.open(2, "*")
    expect drawing_of_b(client, 2) == ["###"]
    expect client.refusal(client.open_request(3, "*sketch*")) == (7, [])
    expect rows_of(client, 'A') == rows_of_a
    expect logged.size == 2
    expect logged[0].contains(`not serving "sketch copy.bdf": "sketch.bdf has the same FONT name"`)
    expect logged[1].contains(`not serving sketch.bdf: "sketch copy.bdf has the same FONT name"`)

    remedy = each(Remedy.all)
    match remedy {
      :removed => remove_file("fonts/sketch copy.bdf")
      :given_another_name => write_file("fonts/sketch copy.bdf", backup("old"))
      :broken => write_file("fonts/sketch copy.bdf", twin.replace("ENDFONT\n", ""))
    }

    wait(if remedy is :removed { removal_time } else { 2s })
    expect events(client) == ["fonts added"]
    expect client.list_fonts("*sketch*") == [sketch_name]
    expect client.exchange(client.about(21, 1)) == []
    client.open(1, "*sketch*")
    expect rows_of(client, 'A') == rows_of_a
  })
}
