// The fonts that scenes put in the server's folder, and what some of their glyphs look like.

pub const sketch: [u8] = embed "../../fonts/sketch.bdf"
pub const sketch_name = "-Draft-Sketch-Medium-R-Normal--10-100-75-75-P-60-ISO8859-1"
pub const bold_name = "-Draft-Sketch-Bold-R-Normal--10-100-75-75-P-60-ISO8859-1"
pub const rows_of_a = "20 50 88 88 F8 88 88"
pub const old_rows_of_a = "20 50 88 88 88 88 88"
pub const letter_b: List<Text> = ["####.", "#...#", "#...#", "####.", "#...#", "#...#", "####."]

// The sample, with `text` in place of its lines from `first` to `last`.
pub fn sample_with(first: Int, last: Int, text: Str) -> Text {
  lines = sketch.utf8_lossy().lines().map(line => "{line}\n")
  "{lines[..first - 1].join("")}{text}{lines[last..].join("")}"
}

// An older draft of the sample, whose A has no bar.
pub fn backup(name: Str) -> Text { sample_with(30, 30, "88\n").replace(sketch_name, name) }

pub const old_sketch: List<u8> = backup(sketch_name).into_bytes()

// The sample, with its B redrawn as a short bar.
pub const redrawn: List<u8> =
  sketch.replace("5 7 0 0\nBITMAP\nF0\n88\n88\nF0\n88\n88\nF0", "2 1 0 0\nBITMAP\nC0")

// The sample, with another word for `Medium` in its name.
pub fn weight(word: Str) -> List<u8> { sketch.replace("-Medium-", "-{word}-") }

// The sample under another name, with its B and D moved to codes of two bytes.
pub const wide: List<u8> = sketch
  .replace(sketch_name, "Wide")
  .replace("ENCODING 66", "ENCODING 510")
  .replace("ENCODING 68", "ENCODING 513")

// A font whose only glyph is a bar, so that its width tells one version from another.
pub fn bar_font(name: Str, width: Int) -> Text {
  glyph = "STARTCHAR x\nENCODING 66\nDWIDTH 9 0\nBBX {width} 1 0 0\nBITMAP\nFFFF\nENDCHAR"
  "STARTFONT 2.1\nFONT {name}\nCHARS 1\n{glyph}\nENDFONT\n"
}
