// Telling clients that fonts or catalogues have changed.
import server/scenarios { remove_file, wait, write_file }
import ../main { with_client, with_rounds }
import ../testing/client { connect }
import ../testing/machine { make_folder, move, save }
import ../testing/proofing { events }
import ../testing/samples { bar_font, redrawn, sketch, sketch_name }

test "an event mask is refused for an unknown event or extension" with scenarios {
  with_client(client => {
    expect client.refusal(client.about(6, 4)) == (4, client.longs([4]))
    expect client.refusal(client.request(6, 128, client.longs([0]))) == (0, [])
    expect client.refusal(client.request(7, 128)) == (0, [])
    expect client.ask(client.request(7)).body == client.longs([0])
  })
}

type FontChange = added | redrawn | removed

test "a client that asks is told when fonts are added, redrawn or removed" with scenarios {
  with_client(client => {
    bystander = connect("b", :big)
    expect client.ask(client.about(6, 3) + client.request(7)).body == client.longs([3])
    for (change, expected) in [
      (FontChange.added, [u8(1), 0]),
      (:redrawn, [1, 1]),
      (:removed, [0, 1]),
    ] {
      match change {
        :added => write_file("fonts/new.bdf", sketch.replace(sketch_name, "new"))
        :redrawn => write_file("fonts/new.bdf", redrawn.replace(sketch_name, "new"))
        :removed => remove_file("fonts/new.bdf")
      }

      wait(2s)
      [event] = client.exchange([]) else panic("not one event")
      expect (event.kind, event.detail, event.sequence) == (2, 2, 2)
      expect event.body[4..6] == expected
    }

    expect bystander.exchange([]) == []
  })
}

test "a client is told of a font that came while its request was arriving, after the reply"
    with scenarios {
  with_client(client => {
    request = client.search(13, "new")
    expect client.exchange(client.about(6, 2) + request[..6]) == []
    write_file("fonts/new.bdf", bar_font("new", 3))
    wait(2s)

    [listing, event] = client.exchange(request[6..]) else panic("not a reply and an event")
    expect client.names_in(listing) == ["new"]
    expect (event.kind, event.detail) == (2, 2) and event.body[4..6] == [1, 0]
  })
}

test "clients are told of every catalogue, but only of the fonts that they can open"
    with scenarios {
  with_rounds(first => {
    clients = [first, connect("b", :big), connect("c", :little)]
    for client in clients { expect client.exchange(client.about(6, 3)) == [] }
    clients[0].choose(["top"])
    clients[1].choose(["round1"])
    clients[2].choose(["top", "round1"])

    _ = save("round1/sketch.bdf", redrawn)
    expect clients.map(client => events(client)) == [[], ["fonts added deleted"], []]

    remove_file("fonts/round1/bold.bdf")
    wait(2s)
    expect clients.map(client => events(client)) == [[], ["fonts deleted"], ["fonts deleted"]]

    make_folder("round2")
    wait(2s)
    for client in clients { expect events(client) == ["catalogues added"] }

    move("fonts/round1", "fonts/round3")
    wait(2s)
    renamed = "catalogues added deleted"
    expect clients.map(client => events(client))
      == [[renamed], [renamed, "fonts deleted"], [renamed]]
  })
}

test "a client is sent only the kind of event that it asked for" with scenarios {
  (mask, expected) = each((1, "catalogues deleted"), (2, "fonts deleted"))
  with_rounds(client => {
    client.choose(["all"])
    expect client.exchange(client.about(6, mask)) == []
    move("fonts/round1", "round1")
    wait(2s)
    expect events(client) == [expected]
  })
}

test "a catalogue that's respelled, or that a namesake knocks out, is a change" with scenarios {
  with_rounds(client => {
    expect client.exchange(client.about(6, 3)) == []
    move("fonts/Try", "fonts/TRY")
    wait(2s)
    expect events(client) == ["catalogues added deleted"]

    make_folder("try")
    wait(2s)
    expect events(client) == ["catalogues deleted"]
  })
}

test "a change that comes while a client is choosing is judged by its old choice" with scenarios {
  (file, expected) = each(("sketch.bdf", 1), ("round1/sketch.bdf", 0))
  with_rounds(client => {
    request = client.choose_request(["round1"])
    expect client.exchange(client.about(6, 3) + request[..6]) == []
    _ = save(file, redrawn)
    expect client.exchange(request[6..]).size == expected
  })
}
