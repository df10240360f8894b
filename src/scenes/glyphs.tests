// Queries of extents and bitmaps.
import cursor { ByteOrder }
import tasks
import server/scenarios
import ../main { with_client, with_font, with_server }
import ../testing/client { Chars, Extents, Layout, all_layouts, connect, plain }
import ../testing/drawing { Typeface }
import ../testing/samples { letter_b, sketch_name }

const capital: Extents = [0, 5, 6, 7, 0]
const absent: Extents = [0, 0, 0, 0, 0]

test "a missing character has zeros in its place among the extents" with scenarios {
  is_wide = each(false, true)
  with_client(client => {
    client.open(1, sketch_name)
    expect client.extents(1, Chars { codes: [65, 69, 105], is_wide })
      == [capital, capital, absent, capital, absent, absent, [-1, 2, 3, 7, 2]]
    expect client.extents(1, Chars { codes: [87, 255, 32], is_ranges: false, is_wide })
      == [[0, 11, 12, 7, 0], absent, [0, 0, 4, 0, 0]]
    expect client.extents(1, Chars { codes: [], is_ranges: false, is_wide }) == []
    expect client.extents(1, Chars { codes: [], is_wide }).size == 106 - 32 + 1
  })
}

test "a range of wide codes runs on from one row to the next" with scenarios {
  with_client(client => {
    client.open(1, "wide")
    expect client.extents(1, Chars { codes: [510, 513], is_wide: true })
      == [capital, absent, absent, capital]
    whole = client.extents(1, Chars { codes: [], is_wide: true })
    expect whole.size == 3 * 256
    expect List.filled_by(whole.size, code => code).filter(code => whole[code] != absent)
      == [32, 65, 87, 106, 510, 513]
  })
}

test "a query is refused for a bad font, range or count" with scenarios {
  with_client(client => {
    client.open(1, sketch_name)
    expect client.refusal(client.extents_request(2, Chars { codes: [] })) == (2, client.longs([2]))
    expect client.refusal(client.extents_request(1, Chars { codes: [66, 65] }))
      == (3, [0, 66, 0, 65])
    expect client.refusal(client.request(18, 0, client.longs([1, 0xffff_ffff])))
      == (10, client.longs([3]))
  })
}

test "a range can't reach past the font's last code, but a list can" with scenarios {
  with_client(client => {
    client.open(1, sketch_name)
    expect client.refusal(client.bitmaps_request(1, plain.word(), Chars { codes: ['a', 'z'] }))
      == (3, [0, 0x61, 0, 0x7a])
    expect client.bitmaps(1, plain, Chars { codes: ['a', 'j', 'z'], is_ranges: false })
      == [[], [0x20, 0, 0x20, 0x20, 0x20, 0x20, 0x20, 0x20, 0xc0], []]
  })
}

const letter_d: List<Text> = ["####.", "#...#", "#...#", "#...#", "#...#", "#...#", "####."]
const letter_j: List<Text> = ["..#", "...", "..#", "..#", "..#", "..#", "..#", "..#", "##."]

const letter_w: List<Text> = [
  "#....#....#",
  "#....#....#",
  "#....#....#",
  ".#..#.#..#.",
  ".#..#.#..#.",
  "..##...##..",
  "..#.....#..",
]

// The sample's cell runs from a pixel left of the origin to 12 right of it, and from 8 above the
// baseline to 2 below. Returns a letter that's 7 high as `framing` shows it.
fn framed(rows: [Text], left: Int, framing: Int) -> List<Text> {
  if framing == 0 { return copy rows }
  widened = rows.map(row => (".".repeat(left + 1) + row).pad_end(13, '.'))
  if framing == 1 { return widened }
  List.filled_by(10, y => widened.get(y - 1) else ".".repeat(13))
}

test "every bitmap format decodes to the pictures that were drawn" with scenarios {
  with_client(client => {
    client.open(1, sketch_name)
    expect all_layouts().size == 120
    for layout in all_layouts() {
      images = client.bitmaps(1, layout, Chars { codes: [66, 68, 87, 87, 106] })
      expect images.size == 5 and images[1] == []
      for (at, rows, left) in [
        (0, letter_b, 0),
        (2, letter_d, 0),
        (3, letter_w, 0),
        (4, letter_j, -1),
      ] {
        expected = framed(rows, left, layout.framing)
        expect layout.decode(images[at], expected[0].size) == expected
      }
    }
  })
}

type LayoutChoice = Int where 0 <= it < 40

test "a client sees any font as it was drawn, going only by what it's sent" (
  face: Typeface,
  order: ByteOrder,
  choice: LayoutChoice,
) with scenarios {
  with_font(face.file("drawn"), order, client => {
    info = client.ask(client.about(16, 1)).body
    expect client.properties_in(info).0[0] == "WEIGHT={face.weight}"

    drawings = face.by_code()
    codes = drawings.keys().sorted()
    chars = Chars { codes: [codes[0], codes[codes.size - 1]], is_wide: true }
    extents = client.extents(1, chars)
    for framing in 0..3 {
      layout = all_layouts().filter(each => each.framing == framing)[choice]
      images = client.bitmaps(1, layout, chars)
      expect images.size == extents.size == codes[codes.size - 1] - codes[0] + 1
      for i, image in images {
        if drawings.get(codes[0] + i) is some(drawn) {
          expect extents[i] != absent and extents[i][2] == drawn.advance
          expect client.ink_in(image, layout, extents[i], info) == drawn.ink()
        } else {
          expect extents[i] == absent and image == []
        }
      }
    }
  })
}

test "a blank glyph fills its cell, and a missing one has no bitmap" with scenarios {
  with_client(client => {
    client.open(1, sketch_name)
    chars = Chars { codes: [32, 33, 0], is_ranges: false }
    expect client.bitmaps(1, plain, chars) == [[], [], []]
    expect client.bitmaps(1, Layout { ..plain, framing: 2 }, chars)
      == [List.filled(20, u8(0)), [], []]
  })
}

test "a reply that's sent in many pieces keeps each bitmap on its code" with scenarios {
  with_client(client => {
    client.open(1, "wide")
    ends = List.filled_by(2 * 3001, i => if i % 2 == 0 { 510 } else { 513 })
    images = client.bitmaps(1, plain, Chars { codes: ends, is_wide: true })
    expect images[..4].map(image => plain.decode(image, 5)) == [letter_b, [], [], letter_d]
    expect images == List.filled_by(4 * 3001, i => images[i % 4])
    expect client.ask(client.request(1)).sequence == 3
  })
}

test "a format that the protocol doesn't allow is refused" with scenarios {
  with_client(client => {
    client.open(1, sketch_name)
    for word in [0x000c, 0x2100, 0x0010] {
      expect client.refusal(client.bitmaps_request(1, word, Chars { codes: [] }))
        == (1, client.longs([word]))
    }
  })
}

test "clients that ask at once each get their own byte order, font and format" with scenarios {
  with_server(() => {
    drawings = simulate(only: [], () => tasks.map_index(4, i => {
      client = connect("client-{i}", ByteOrder.all[i % 2])
      layout = Layout { ..plain, is_highest_first: i % 3 == 0, pad: 1 << i }
      client.open(1, if i < 2 { sketch_name } else { "wide" })
      images =
        client.bitmaps(1, layout, Chars { codes: [66, 513], is_ranges: false, is_wide: true })
      images.map(image => layout.decode(image, 5))
    }))

    expect drawings == [[letter_b, []], [letter_b, []], [[], letter_d], [[], letter_d]]
  })
}
