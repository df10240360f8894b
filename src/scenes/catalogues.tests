// Which folders are catalogues, and how clients list and choose them.
import cursor { ByteOrder }
import tasks
import server/scenarios { Checkpoint, checkpoint, main_host, remove_file, wait, write_file }
import ../main { before_start, start_server, with_client, with_rounds }
import ../testing/client { Packet, connect }
import ../testing/machine { count_logged, move, save, set_mode }
import ../testing/proofing { connect_to_catalogues, opened_by, rows_of }
import ../testing/samples {
  bar_font, bold_name, old_rows_of_a, rows_of_a, sample_with, sketch, sketch_name, wide,
}

test "with no folders, the catalogues are all and top" with scenarios {
  with_client(client => {
    expect client.list_catalogues("*") == ["all", "top"]
    expect client.names_in(client.ask(client.search(3, "A*"))) == ["all"]
    expect client.names_in(client.ask(client.search(3, "b*"))) == []
    expect client.names_in(client.ask(client.search(3, "*", 0))) == []
    expect client.exchange(client.request(4, 1, concat([[3], "ALL"])) + client.request(4)) == []
    expect client.refusal(client.request(4, 2, concat([[3], "all", [4], "misc"]))) == (7, [])
    expect client.ask(client.request(5))
      == Packet { kind: 0, detail: 1, sequence: 8, body: concat([[3], "top"]) }
  })
}

test "catalogues are listed by pattern, in the order of their names" with scenarios {
  with_rounds(client => {
    expect client.list_catalogues("*") == ["all", "round1", "top", "Try"]
    expect client.list_catalogues("*", 2) == ["all", "round1"]
    expect client.list_catalogues("T*") == ["top", "Try"]
    expect client.list_catalogues("A??", 0xffff_ffff) == ["all"]
    expect client.list_catalogues("b*") == []
    expect client.list_catalogues("*", 0) == []
  })
}

test "a folder whose name won't do is skipped, and logged once" with scenarios {
  with_rounds(client => {
    since = checkpoint()
    for i, name in ["ALL", "Top", "a+b", "é", "try", ".git", "round1/deep", "round1/deep.bdf"] {
      write_file("fonts/{name}/new.bdf", bar_font("new{i}", 3))
    }

    wait(5s)
    expect client.list_catalogues("*") == ["all", "round1", "top"]
    logged = since.log_lines().map(line => line.replace("\"", ""))
    client.choose(["all"])
    expect client.list_fonts("*") == [bold_name, sketch_name]
    expect logged.size == 6
    for (name, reason) in [
      ("ALL", "the names all and top are reserved"),
      ("Top", "the names all and top are reserved"),
      ("a+b", "a catalogue's name may have only"),
      ("é", "a catalogue's name may have only"),
      ("try", "another folder has the same name"),
      ("Try", "another folder has the same name"),
    ] {
      expect logged.any(line => line.contains("skipping {name}: {reason}"))
    }

    move("fonts/try", "fonts/a-1_b c.bdf")
    move("fonts/round1", "fonts/Round1")
    wait(2s)
    expect client.list_catalogues("*") == ["a-1_b c.bdf", "all", "Round1", "top", "Try"]
  })
}

test "the log names a folder's files by their folder" with scenarios {
  with_rounds(_ => {
    expect Checkpoint {}.was_logged("serving round1/bold.bdf")
    logged = save("round1/copy.bdf", sample_with(30, 30, "FC\n"))
    expect logged.size == 3 and logged[0].contains("warning: round1/copy.bdf, line 30")
    expect logged[1].contains(`not serving round1/copy.bdf: "round1/sketch.bdf has the same`)
    expect logged[2].contains(`not serving round1/sketch.bdf: "round1/copy.bdf has the same`)
  })
}

test "a subfolder that can't be listed keeps its fonts, and doesn't hold up the others"
    with scenarios {
  is_visible = each(true, false)
  with_rounds(client => {
    since = checkpoint()
    if is_visible {
      set_mode("fonts/round1", 0)
    } else {
      main_host().edit_disk(disk => disk.denied.push("fonts/round1"))
    }

    _ = save("Try/new.bdf", bar_font("new", 3))
    client.choose(["round1", "try"])
    expect client.list_fonts("*") == [bold_name, sketch_name, "new"]
    expect count_logged("round1", since) == 1
    expect since.was_logged("can't look for new drafts in round1/")

    main_host().edit_disk(disk => disk.denied.clear())
    set_mode("fonts/round1", 0x1ed)
    remove_file("fonts/round1/bold.bdf")
    wait(2s)
    expect client.list_fonts("*") == [sketch_name, "new"]
  })
}

test "the server starts although a subfolder can't be listed" with scenarios {
  files: List<(Str, [u8])> = [("fonts/a/sketch.bdf", sketch), ("fonts/b/wide.bdf", wide)]
  before_start(files, () => {
    set_mode("fonts/a", 0)
    start_server()
    client = connect_to_catalogues("a", ["a", "b"])
    expect client.list_fonts("*") == ["Wide"]
    expect Checkpoint {}.was_logged("can't look for new drafts in a/")
  })
}

test "a new connection has chosen top" with scenarios {
  with_rounds(client => {
    expect client.chosen() == ["top"]
    expect client.list_fonts("*") == [sketch_name] and opened_by(client, "*medium*") == "Medium"
  })
}

test "a client's choice changes neither another's fonts nor those that it has open" with scenarios {
  with_rounds(client => {
    client.choose(["ROUND1"])
    expect client.list_fonts("*") == [bold_name, sketch_name]
    expect opened_by(client, "*medium*") == "old Medium"
    expect opened_by(connect("b", :big), "*medium*") == "Medium"

    for unknown in ["nope", "", "round*"] {
      expect client.refusal(client.choose_request(["top", unknown])) == (7, [])
      expect client.chosen() == ["ROUND1"]
    }

    client.open(1, sketch_name)
    client.choose([])
    client.open(2, sketch_name)
    expect client.chosen() == ["top"]
    expect rows_of(client, 'A', 1) == old_rows_of_a and rows_of(client, 'A', 2) == rows_of_a
  })
}

test "each name is listed once, and belongs to the first chosen catalogue that has it"
    with scenarios {
  with_rounds(client => {
    for (choice, font) in [
      ("top round1", "Medium"),
      ("all", "Medium"),
      ("round1 all", "old Medium"),
      ("try Round1 top round1", "old Medium"),
    ] {
      client.choose(choice.words().list())
      expect client.chosen().join(" ") == choice
      expect client.list_fonts("*") == [bold_name, sketch_name]
      expect client.list_fonts("*", 1) == [bold_name]
      expect client.exchange(client.search(14, "*")).map(listed => Int(listed.detail))
        == [bold_name.size, sketch_name.size, 0]
      expect opened_by(client, "*medium*") == font
    }

    client.choose(["Try"])
    expect client.list_fonts("*") == []
    expect client.refusal(client.open_request(1, "*")) == (7, [])
  })
}

test "a chosen catalogue that goes is empty until it's back" with scenarios {
  with_rounds(client => {
    client.choose(["round1"])
    client.open(1, sketch_name)
    move("fonts/round1", "round1")
    wait(2s)
    expect client.list_fonts("*") == [] and client.chosen() == ["round1"]
    expect rows_of(client, 'A') == old_rows_of_a

    other = connect("b", :big)
    expect other.refusal(other.choose_request(["round1"])) == (7, [])

    move("round1", "fonts/round1")
    wait(2s)
    expect client.list_fonts("*") == [bold_name, sketch_name]
  })
}

test "clients that choose at once each get their own round" with scenarios {
  with_rounds(_ => {
    drawings = simulate(only: [], () => tasks.map_index(4, i => {
      client = connect("client-{i}", ByteOrder.all[i / 2])
      client.choose([if i % 2 == 0 { "round1" } else { "all" }])
      opened_by(client, "*medium*")
    }))

    expect drawings == ["old Medium", "Medium", "old Medium", "Medium"]
  })
}
