// Loads the folder of font files, and shares its catalogue with the connections.
import cores
import io
import tasks
import ./bdf
import ./catalogue { Catalogue }
import ./font { Font }
import ./pattern

const max_file_size = 64 << 20  // GNU Unifont, with a glyph for nearly every code, takes 9 MB.

pub shared port Fonts = Shelf { current }

pub type Shelf { catalogue: Frozen<Catalogue> }

pub fn Shelf.new(take first: Catalogue) -> Shelf { Shelf { catalogue: Frozen.of(first) } }

pub fn Shelf.current(self) -> Frozen<Catalogue> { @catalogue }

// Fails if the folder can't be listed. A file that can't be used is logged and left out.
pub fn load(path: Path) -> Catalogue {
  var fonts = Map<Text, Frozen<Font>>()
  for name in io.list_names(path) {
    if not is_font_file(name) { continue }
    loaded = read_font("{path}/{name}") catch e {
      Log.line("not serving {name}: {e}")
      continue
    }

    key = pattern.key_of(loaded.description.name)
    if fonts.has(key) {
      Log.line("not serving {name}: an earlier file has the same FONT name")
    } else {
      fonts[key] = loaded
    }
  }

  Catalogue.of(fonts)
}

// Editors and file systems keep their own files under names that start with a dot.
fn is_font_file(name: Str) -> Bool {
  name.lower_ascii().ends_with(".bdf") and not name.starts_with(".")
}

// Clients are served while a large font is parsed, and a parse that panics costs only that font.
fn read_font(path: Path) -> Frozen<Font> {
  file = io.read(path, max_file_size)
  tasks.isolated(() => cores.compute(() => Frozen.of(bdf.parse(file)))) else fail Interrupted {}
}

data Interrupted {}
