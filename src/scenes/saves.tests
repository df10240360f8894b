// Files that are saved, half-saved or unreadable while the server runs.
import tasks
import server/scenarios { checkpoint, main_host, remove_file, wait, write_file }
import ../main { with_client, with_font, with_server }
import ../testing/client { connect }
import ../testing/machine { count_logged, removal_time, save, time_since }
import ../testing/proofing { drawing_of_b }
import ../testing/samples { bar_font, letter_b, redrawn, sketch, sketch_name }

test "a saved draft is served within two seconds, and a font that's open stays as it was"
    with scenarios {
  with_client(client => {
    client.open(1, sketch_name)
    write_file("fonts/sketch.bdf", redrawn)
    wait(2s)
    client.open(2, sketch_name)
    expect drawing_of_b(client, 2) == ["##"]

    remove_file("fonts/sketch.bdf")
    wait(2s)
    expect client.list_fonts("*") == ["Wide"]
    expect drawing_of_b(client, 1) == letter_b
    expect drawing_of_b(client, 2) == ["##"]
  })
}

test "a half-saved file is withdrawn until it's whole, and logged once" with scenarios {
  with_client(client => {
    since = checkpoint()
    write_file("fonts/sketch.bdf", sketch[..sketch.size - 10])
    wait(10s)
    expect client.list_fonts("*") == ["Wide"]
    expect count_logged("not serving", since) == 1

    write_file("fonts/sketch.bdf", sketch)
    wait(2s)
    expect client.list_fonts("*") == [sketch_name, "Wide"]
  })
}

test "clients that open a font while it's being saved each get one whole version" with scenarios {
  with_server(() => {
    write_file("fonts/sketch.bdf", redrawn)
    drawings = simulate(only: [], () => tasks.map_index(3, i => {
      client = connect("client-{i}", :little)
      _ = tasks.sleep(750ms * i)
      client.open(1, sketch_name)
      drawing_of_b(client, 1)
    }))

    expect drawings[0] == letter_b and drawings[2] == ["##"]
    expect drawings[1] == letter_b or drawings[1] == ["##"]
  })
}

test "a file that can't be read costs only its own font, until it can be" with scenarios {
  with_client(client => {
    main_host().edit_disk(disk => disk.denied.push("fonts/sketch.bdf"))
    write_file("fonts/a-folder.bdf/inside", "")
    write_file("fonts/new.bdf", bar_font("new", 3))
    wait(2s)
    expect client.list_fonts("*") == ["new", "Wide"]

    main_host().edit_disk(disk => disk.denied.clear())
    wait(2s)
    expect client.list_fonts("*") == [sketch_name, "new", "Wide"]
  })
}

test "the fonts stay on offer while their folder can't be listed" with scenarios {
  with_client(client => {
    since = checkpoint()
    main_host().edit_disk(disk => disk.denied.push("fonts"))
    wait(5s)
    expect client.list_fonts("*") == [sketch_name, "Wide"]
    expect count_logged("can't look for new drafts", since) == 1

    main_host().edit_disk(disk => disk.denied.clear())
    remove_file("fonts/sketch.bdf")
    wait(2s)
    expect client.list_fonts("*") == ["Wide"]
  })
}

// With so few, steps often meet on the same one.
type FileName = first | second | third
type FontName = ant | bee

type Step =
  | save(FileName, FontName)
  | save_half(FileName, FontName)
  | remove(FileName)
  | rename(FileName, FileName)
  | open(FontName)
  | close_oldest

type Steps = List<Step> where it.size <= 10

// Takes the font's name and width in each whole file.
fn names_on_offer(whole: Map<FileName, (FontName, Int)>) -> List<Text> {
  FontName.all
    .filter(font => whole.count((_, saved) => saved.0 == font) == 1)
    .map(font => "{font.name}")
}

test "the fonts on offer and those that are open agree with a plain model" (steps: Steps)
    with scenarios {
  with_font(bar_font("anchor", 1), :little, client => {
    var whole = Map<FileName, (FontName, Int)>(), existing = Set<FileName>()
    var widths_by_id: List<(Int, Int)> = [(1, 1)]
    for i, step in steps {
      fresh = i + 2  // as a width or an id
      offered_before = names_on_offer(whole)
      match step {
        :save(file, font) | :save_half(file, font) => {
          text = bar_font(font.name, fresh)
          is_whole = step is :save(_, _)
          write_file(
            "fonts/{file.name}.bdf",
            if is_whole { text[..] } else { text[..text.size - 8] },
          )
          existing.add(file)
          if is_whole { whole[file] = (font, fresh) } else { _ = whole.swap_remove(file) }
        }
        :remove(file) => if existing.swap_remove(file) {
          remove_file("fonts/{file.name}.bdf")
          _ = whole.swap_remove(file)
        }
        :rename(from, to) => if whole.swap_remove(from) is some(saved) {
          existing.swap_remove(from)
          remove_file("fonts/{from.name}.bdf")
          write_file("fonts/{to.name}.bdf", bar_font(saved.0.name, saved.1))
          existing.add(to)
          whole[to] = saved
        }
        :open(font) => {
          if whole.values().filter(saved => saved.0 == font) is [found] {
            client.open(fresh, font.name)
            widths_by_id.push((fresh, found.1))
          } else {
            expect client.refusal(client.open_request(fresh, font.name)) == (7, [])
          }
        }
        :close_oldest => if not widths_by_id.is_empty() {
          expect client.exchange(client.about(21, widths_by_id.remove(0).0)) == []
        }
      }

      changed = checkpoint()

      // The server may lag, but never offers a name that the folder didn't, before or after.
      on_offer = names_on_offer(whole)
      for _ in 0..4 {
        expect client.list_fonts("*")[1..]
          .all(name => offered_before.has(name) or on_offer.has(name))
        wait(275ms)  // A listing takes another 100ms.
      }

      if step is :remove(_) | :rename(_, _) {
        expect client.list_fonts("*")[1..].filter(name => offered_before.has(name))
          == on_offer.filter(name => offered_before.has(name))

        // What the file hid is due by `removal_time`, of which the listings have used some.
        wait(removal_time - time_since(changed))
      }

      expect client.list_fonts("*")[1..] == on_offer
      for (id, width) in widths_by_id { expect drawing_of_b(client, id) == ["#".repeat(width)] }
    }
  })
}
