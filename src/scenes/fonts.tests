// Listing and opening fonts, and their information.
import cursor { ByteOrder }
import server/scenarios
import ../main { with_client, with_font }
import ../testing/client { Packet, connect }
import ../testing/samples { sketch_name }

test "fonts are listed by pattern, in the order of their names" with scenarios {
  with_client(client => {
    expect client.list_fonts("*") == [sketch_name, "Wide"]
    expect client.list_fonts("*", 0xffff_ffff) == [sketch_name, "Wide"]
    expect client.list_fonts("*", 1) == [sketch_name]
    expect client.list_fonts("w?DE") == ["Wide"]
    expect client.list_fonts("*", 0) == []
    expect client.list_fonts("") == []
  })
}

test "a listing with information has a reply for each font, and one to end it" with scenarios {
  with_client(client => {
    [first, second, last] = client.exchange(client.search(14, "*")) else panic("not three replies")
    expect last == Packet { kind: 0, detail: 0, sequence: 1, body: [] }
    for (listed, name, following) in [(first, sketch_name, 2), (second, "Wide", 1)] {
      client.open(following, name)
      info = client.ask(client.about(16, following)).body
      expect (listed.sequence, Int(listed.detail)) == (1, name.size)
      expect listed.body.starts_with(concat([client.longs([following]), info, name]))
    }
  })
}

test "an open font has its measurements and properties" with scenarios {
  with_client(client => {
    client.open(0x0102_0304, "*-sketch-*")
    info = client.ask(client.about(16, 0x0102_0304)).body
    expect info[..40] == concat([
      client.longs([0]),
      [0, 32, 0, 106, 0, 0, 0, 32],
      client.shorts([-1, 0, 3, 0, 0, 0]),
      client.shorts([0, 11, 12, 7, 2, 0]),
      client.shorts([8, 2]),
    ])
    expect client.properties_in(info)
      == (
        [
          "FAMILY_NAME=Sketch",
          "FONT_ASCENT=8",
          "FONT_DESCENT=2",
          "DEFAULT_CHAR=32",
          "FONT={sketch_name}",
        ],
        [],
      )
  })
}

test "a font's flags are sent, and its default character and ascent needn't be given"
    with scenarios {
  (advance, flags) = each((2, 1 | 2), (1, 1 | 4))
  glyph = "STARTCHAR x\nENCODING 7\nDWIDTH {advance} 0\nBBX 2 1 0 3\nBITMAP\nC0\nENDCHAR"
  with_font("STARTFONT 2.1\nFONT bar\nCHARS 1\n{glyph}\nENDFONT\n", each(ByteOrder.all), client => {
    info = client.ask(client.about(16, 1)).body
    expect info[..12] == concat([client.longs([flags]), [0, 7, 0, 7, 0, 0, 255, 255]])
    expect info[36..40] == client.shorts([4, -3])
  })
}

test "an id names one font, for one client, until it's closed" with scenarios {
  with_client(client => {
    client.open(7, "wide")
    expect client.refusal(client.open_request(7, "*")) == (6, client.longs([7]))

    other = connect("b", :big)
    expect other.refusal(other.about(16, 7)) == (2, other.longs([7]))

    expect client.exchange(client.about(21, 7)) == []
    for opcode in [u8(16), 21] {
      expect client.refusal(client.about(opcode, 7)) == (2, client.longs([7]))
    }

    client.open(7, "*")
  })
}

test "an open is refused for a bad id, name or hint, and leaves the id free" with scenarios {
  with_client(client => {
    for id in [0, 1 << 29] {
      expect client.refusal(client.open_request(id, "*")) == (6, client.longs([id]))
    }

    expect client.refusal(client.open_request(1, "broken")) == (7, [])
    expect client.refusal(client.open_request(1, "*", 0x1f, 0x1000)) == (1, client.longs([0x1000]))
    client.open(1, "*")
  })
}
