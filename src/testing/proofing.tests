// What a proofing client sees, in forms that are easy to compare.
import ./client { Chars, Client, connect, plain }
import ./samples { old_rows_of_a, rows_of_a }

pub fn connect_to_catalogues(name: Str, catalogues: [Str]) -> Client {
  client = connect(name, :big)
  client.choose(catalogues)
  client
}

pub fn drawing_of_b(client: Client, id: Int) -> List<Text> {
  chars = Chars { codes: [66, 66] }
  plain.decode(client.bitmaps(id, plain, chars)[0], client.extents(id, chars)[0][1])
}

// Returns the rows of a character in an open font, in hex.
pub fn rows_of(client: Client, code: Int, id: Int = 1) -> Text {
  in_hex(client.bitmaps(id, plain, Chars { codes: [code, code] })[0])
}

fn in_hex(image: [u8]) -> Text { image.map(byte => Int(byte).hex(2).upper_ascii()).join(" ") }

pub fn font_property(client: Client, id: Int) -> Text {
  font_property_in(client, client.ask(client.about(16, id)).body)
}

fn font_property_in(client: Client, info: [u8]) -> Text {
  client.properties_in(info).0.filter_map(property => property.strip_prefix("FONT=")).join(" and ")
}

// Enough of a font to tell it from any other in these tests.
pub data Glimpse { font_name: Text, rows_of_a: Text, width_of_b: Int }

// Opens each of `names`, looks at its font and closes it. A name that gets a Name error is left
// out. It's all sent in one go, so it takes only 100 ms, and can catch a font that's served
// briefly.
fn glimpses(client: Client, names: [Str]) -> List<Glimpse> {
  id = 99
  look_and_close = concat([
    client.about(16, id),
    client.bitmaps_request(id, plain.word(), Chars { codes: ['A'], is_ranges: false }),
    client.extents_request(id, Chars { codes: ['B', 'B'] }),
    client.about(21, id),
  ])

  packets = client.exchange(names.flat_map(name => client.open_request(id, name) + look_and_close))
  var rest = packets[..], seen = List<Glimpse>()
  for _ in names {
    [opened, info, bitmaps, extents, ..] = rest else panic("too few answers")
    if opened.kind == 1 {
      // After the Name error, each of the other requests gets a Font error.
      expect rest[..5].map(error => (error.kind, error.detail))
        == [(1, 7), (1, 2), (1, 2), (1, 2), (1, 2)]
      rest = rest[5..]
      continue
    }

    expect rest[..4].all(reply => reply.kind == 0) and opened.body == [0, 0, 0, 0, 1, 0, 0, 0]
    rest = rest[4..]
    seen.push(Glimpse {
      font_name: font_property_in(client, info.body),
      rows_of_a: in_hex(client.bitmaps_in(bitmaps.body, plain)[0]),
      width_of_b: client.extents_in(extents.body)[0][1],
    })
  }

  expect rest.is_empty()
  seen
}

// Returns none for a Name error. Otherwise it also waits a second, in which nothing more may come.
pub fn glimpse(client: Client, name: Str) -> Glimpse? {
  [seen] = glimpses(client, [name]) else return none
  expect client.exchange([]) == []
  seen
}

// Says which weight of the sample, and which round of its A, the client gets for `name` now.
pub fn opened_by(client: Client, name: Str) -> Text {
  seen = glimpse(client, name) else return "Name error"
  font = seen.font_name.trim_prefix("-Draft-Sketch-").cut('-').0
  expect seen.rows_of_a == rows_of_a or seen.rows_of_a == old_rows_of_a
  if seen.rows_of_a == rows_of_a { font } else { "old {font}" }
}

// Returns the A of each font that one of `names` opens now.
pub fn drawings_by(client: Client, names: [Str]) -> List<Text> {
  glimpses(client, names).map(seen => seen.rows_of_a)
}

// Describes each event that has arrived, as in "fonts added deleted".
pub fn events(client: Client) -> List<Text> {
  client.exchange([]).map(event => {
    expect event.kind == 2 and event.detail is 1 | 2 and event.body.size == 8
    expect event.body[4] is 0 | 1 and event.body[5] is 0 | 1
    var text = if event.detail == 1 { "catalogues" } else { "fonts" }
    if event.body[4] == 1 { text.add(" added") }
    if event.body[5] == 1 { text.add(" deleted") }
    text
  })
}
