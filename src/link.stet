// Symbolic links in the fonts folder.
import io

// Unlike `io.stat`, this tells a name that's missing from a link that leads nowhere.
pub type Destination = folder | file(io.Stat) | missing | unreachable(reason: Text)

// Describes what `path` leads to, whether or not it's a link. Anything but a folder is a `file`.
pub fn follow(path: Path) -> Destination {
  found = io.stat(path) catch e { return :unreachable(e.unquoted()) }
  match found {
    some(stat) => if stat.kind is :folder { :folder } else { :file(stat) }
    none => if is_link(path) { :unreachable("the link leads nowhere") } else { :missing }
  }
}

// Whether `path` is known to be a link. One that can't be looked at isn't.
pub fn is_link(path: Path) -> Bool {
  (io.stat_no_follow(path)?.kind is some(:link)) catch _ { false }
}
