// Opening a font by its file's short name.
import cursor { ByteOrder }
import tasks
import server/scenarios { remove_file, wait }
import ../main { with_rounds }
import ../testing/client { connect }
import ../testing/machine { move, removal_time, save }
import ../testing/proofing { font_property, opened_by }
import ../testing/samples { bold_name, sketch, sketch_name, weight }

test "a font opens by its file's short name, in any case, and by nothing like it" with scenarios {
  with_rounds(client => {
    for name in ["sketch", "SKETCH"] { expect opened_by(client, name) == "Medium" }
    client.open(1, "sketch")
    expect font_property(client, 1) == sketch_name
    expect client.refusal(client.open_request(1, "sketch")) == (6, client.longs([1]))

    for name in ["sketch.bdf", "sket", "sketc?", "sketch*", "bold", "", "sketch ", "sketch\0"] {
      expect opened_by(client, name) == "Name error"
    }
  })
}

test "a short name belongs to the first chosen catalogue that has it" with scenarios {
  with_rounds(client => {
    client.choose(["round1"])
    expect opened_by(client, "sketch") == "old Medium" and opened_by(client, "bold") == "Bold"

    client.choose(["top", "round1"])
    expect opened_by(client, "sketch") == "Medium" and opened_by(client, "bold") == "Bold"
    expect opened_by(client, "round1/sketch") == "Name error"

    client.choose(["round1", "top"])
    expect opened_by(client, "sketch") == "old Medium"
  })
}

test "short names are neither listed nor matched in a listing" with scenarios {
  with_rounds(client => {
    client.choose(["top", "round1"])
    expect client.list_fonts("*") == [bold_name, sketch_name] and client.list_fonts("sketch") == []

    [bold, medium, _] = client.exchange(client.search(14, "*")) else panic("not three replies")
    for (listed, name) in [(bold, bold_name), (medium, sketch_name)] {
      expect Int(listed.detail) == name.size
      expect client.properties_in(listed.body[4..]).1.starts_with(name)
    }

    expect client.ask(client.search(14, "sketch")).body == []
  })
}

test "a short name goes by the order of the catalogues, and not that of the listing"
    with scenarios {
  with_rounds(client => {
    _ = save("round1/sketch.bdf", weight("Light"))
    client.choose(["top", "round1"])
    expect opened_by(client, "sketch") == "Medium"
    client.choose(["round1", "top"])
    expect opened_by(client, "sketch") == "Light"
  })
}

test "a FONT name comes before a short name" with scenarios {
  with_rounds(client => {
    _ = save("fixed.BDF", weight("Wide"))
    expect opened_by(client, "fixed") == "Wide"

    _ = save("other.bdf", sketch.replace(sketch_name, "fixed"))
    expect opened_by(client, "fixed") == "fixed" and opened_by(client, "other") == "fixed"
    expect opened_by(client, "*-wide-*") == "Wide"

    // One that's withdrawn matches nothing.
    _ = save("another.bdf", sketch.replace(sketch_name, "fixed"))
    expect opened_by(client, "fixed") == "Wide"
  })
}

test "a short name is refused if two files have it, or if it has an odd character" with scenarios {
  twin = each("Sketch.bdf", "sketch.BDF")
  with_rounds(client => {
    _ = save(twin, weight("Light"))
    _ = save("a+b.bdf", weight("Wide"))
    for name in ["sketch", "Sketch", "a+b"] { expect opened_by(client, name) == "Name error" }
    expect ["*-medium-*", "*-light-*", "*-wide-*"].map(name => opened_by(client, name))
      == ["Medium", "Light", "Wide"]

    remove_file("fonts/{twin}")
    wait(removal_time)
    expect opened_by(client, "sketch") == "Medium"
  })
}

test "a short name opens neither a round that's been replaced nor the file that replaced it"
    with scenarios {
  with_rounds(client => {
    move("fonts/sketch.bdf", "fonts/final.bdf")
    _ = save("Try/sketch.bdf", weight("Light"))
    client.choose(["top", "round1", "Try"])
    expect opened_by(client, "sketch") == "Name error" and opened_by(client, "final") == "Medium"
  })
}

test "a slip doesn't pass a short name to an older round, but removing the draft does"
    with scenarios {
  (file, contents) = each(
    ("sketch.bdf", sketch.replace("ENDFONT\n", "")),
    ("copy.bdf", weight("Medium")),
    ("Sketch.bdf", weight("Wide")),
  )
  with_rounds(client => {
    client.choose(["top", "round1"])
    _ = save("round1/sketch.bdf", weight("Light"))
    _ = save(file, contents)
    for name in ["sketch", "copy"] { expect opened_by(client, name) == "Name error" }

    for name in Set.of([file, "sketch.bdf"]) { remove_file("fonts/{name}") }
    wait(removal_time)
    expect opened_by(client, "sketch") == "Light"
  })
}

test "a broken file takes no short name from a file that's spelled another way" with scenarios {
  with_rounds(client => {
    client.choose(["top", "round1"])
    for name in ["Sketch.bdf", "Bold.bdf"] { _ = save(name, "") }
    expect opened_by(client, "sketch") == "Medium" and opened_by(client, "bold") == "Bold"
  })
}

test "clients that ask for one short name at once each get their own round" with scenarios {
  with_rounds(_ => {
    fonts = simulate(only: [], () => tasks.map_index(4, i => {
      client = connect("client-{i}", ByteOrder.all[i / 2])
      client.choose([if i % 2 == 0 { "round1" } else { "all" }])
      opened_by(client, "sketch")
    }))

    expect fonts == ["old Medium", "Medium", "old Medium", "Medium"]
  })
}
