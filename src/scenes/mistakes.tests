// Mistakes in a font file, and what the log says of them. src/bdf.tests tries many more.
import server/scenarios { checkpoint, wait, write_file }
import ../main { with_client, with_font, with_sample, with_server }
import ../testing/client { Chars, plain }
import ../testing/drawing { Typeface, Width }
import ../testing/machine { lines_logged, save }
import ../testing/proofing { rows_of }
import ../testing/samples { bar_font, rows_of_a, sample_with, sketch, sketch_name }

test "the log says why a font file isn't served" with scenarios {
  with_server(() => {
    problems = lines_logged("not serving")
    expect problems.size == 1
    expect problems[0].contains("broken.bdf") and problems[0].contains("line 2: the file ends")
  })
}

test "a font that has lost a STARTCHAR is withdrawn, and the log says where" with scenarios {
  with_client(client => {
    since = checkpoint()
    write_file("fonts/sketch.bdf", sketch.replace("STARTCHAR B\n", each("", "STARTCHR B\n")))
    wait(2s)
    expect client.list_fonts("*") == ["Wide"]
    expect since.was_logged("ENCODING has no STARTCHAR before it")
  })
}

test "a font that has lost a glyph is withdrawn, and the log has both counts" with scenarios {
  (first, last) = each((39, 52), (34, 47))
  with_sample(client => {
    logged = save("sketch.bdf", sample_with(first, last, ""))
    expect client.list_fonts("*") == []
    expect client.refusal(client.open_request(1, "*")) == (7, [])
    expect logged.size == 1 and logged[0].contains("not serving sketch.bdf")
    expect logged[0].contains("line 12: CHARS says 6, but the file has 5")
  })
}

test "a glyph can be removed along with its count, or added without it" with scenarios {
  (file, rows_of_b) =
    each((sample_with(34, 47, ""), ""), (sketch.utf8_lossy(), "F0 88 88 F0 88 88 F0"))
  with_sample(client => {
    _ = save("sketch.bdf", file.replace("CHARS 6", "CHARS 5"))
    client.open(1, "*")
    expect rows_of(client, 'B') == rows_of_b
    expect rows_of(client, 'D') == "F0 88 88 88 88 88 F0"
  })
}

test "a font with two bits for each pixel is withdrawn, and the log says where" with scenarios {
  line = each(6, 11)  // in the header, or among the properties
  with_sample(client => {
    logged = save("sketch.bdf", sample_with(line, line - 1, "BITS_PER_PIXEL 2\n"))
    expect client.list_fonts("*") == []
    expect logged.size == 1 and logged[0].contains("line {line}: only fonts with one bit")

    _ = save("sketch.bdf", sample_with(line, line - 1, "BITS_PER_PIXEL 1\n"))
    expect client.list_fonts("*") == [sketch_name]
  })
}

test "a font with a mistyped number is withdrawn, and the log says where" with scenarios {
  (line, text) = each(
    (21, "ENCODING -65"),
    (21, "ENCODING -2"),
    (21, "ENCODING -1 -65"),
    (8, `FONT_ASCENT "9"`),
    (9, `FONT_DESCENT "3"`),
    (10, `DEFAULT_CHAR "32"`),
  )
  with_sample(client => {
    logged = save("sketch.bdf", sample_with(line, line, "{text}\n"))
    expect client.list_fonts("*") == []
    expect logged.size == 1 and logged[0].contains("not serving sketch.bdf")
    expect logged[0].contains("line {line}:")
  })
}

test "a file can't start with a byte order mark" with scenarios {
  with_sample(client => {
    logged = save("sketch.bdf", concat([[0xef, 0xbb, 0xbf], sketch]))
    expect client.list_fonts("*") == []
    expect logged.size == 1 and logged[0].contains("line 1: this isn't a BDF font")
  })
}

test "a glyph needs its own DWIDTH, even if the font has one" with scenarios {
  moved = sample_with(23, 23, "").replace("STARTPROPERTIES", "DWIDTH 6 0\nSTARTPROPERTIES")
  with_sample(client => {
    logged = save("sketch.bdf", moved)
    expect client.list_fonts("*") == []
    expect logged.size == 1 and logged[0].contains("line 25: the glyph has no DWIDTH")
  })
}

test "a glyph may have no code, and another property may be a quoted number" with scenarios {
  (line, text, has_a) =
    each((21, "ENCODING -1", false), (21, "ENCODING -1 65", true), (7, `FAMILY_NAME "9"`, true))
  with_font(sample_with(line, line, "{text}\n"), :big, client => {
    expect rows_of(client, 'A') == if has_a { rows_of_a } else { "" }
  })
}

test "ink outside a BBX is cut off, with one warning that has its first line" with scenarios {
  row = each("FC", "F880")
  with_sample(client => {
    since = checkpoint()
    _ = save("sketch.bdf", sample_with(41, 41, "8C\n").replace("\nF8\n", "\n{row}\n"))
    _ = save("other.bdf", bar_font("other", 16))
    client.open(1, sketch_name)
    expect rows_of(client, 'A') == rows_of_a

    warnings = lines_logged("warning", since)
    expect warnings.size == 1 and warnings[0].contains("sketch.bdf, line 30:")
  })
}

fn warnings_in(logged: [Text]) -> List<Text> { logged.filter(line => line.contains("warning")) }

test "each save of a whole file is warned of, whether or not it's served" with scenarios {
  with_sample(_ => {
    cut = sample_with(30, 30, "FC\n")
    expect warnings_in(save("sketch.bdf", cut)).size == 1
    expect warnings_in(save("sketch.bdf", "{cut}\n")).size == 1
    expect warnings_in(save("twin.bdf", cut)).size == 1
    expect warnings_in(save("sketch.bdf", cut.replace("CHARS 6", "CHARS 7"))) == []
    expect warnings_in(save("sketch.bdf", sample_with(30, 30, "F800\n"))) == []
  })
}

test "each pixel that's drawn is either served or warned of, and nothing else is" (
  face: Typeface,
  max_box: Width,
) with scenarios {
  file = face.file("drawn", max_box)
  with_font(file, :big, client => {
    info = client.ask(client.about(16, 1)).body
    var lines_cut = List<Int>()
    for code, drawn in face.by_code() {
      chars = Chars { codes: [code, code], is_wide: true }
      served =
        client.ink_in(client.bitmaps(1, plain, chars)[0], plain, client.extents(1, chars)[0], info)
      expect served == drawn.ink().filter(((x, _)) => x - drawn.x < max_box)

      // The top row is the sixth line after STARTCHAR.
      start = 1 + (file.lines().find("STARTCHAR c{code}") else panic("no STARTCHAR"))
      for (x, y) in drawn.ink() {
        if not served.has((x, y)) { lines_cut.push(start + 6 + (drawn.y + drawn.height - 1 - y)) }
      }
    }

    warnings = lines_logged("warning")
    if lines_cut.min() is some(first) {
      expect warnings.size == 1 and warnings[0].contains("only.bdf, line {first}:")
    } else {
      expect warnings == []
    }
  })
}
