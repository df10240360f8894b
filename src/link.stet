// Symbolic links in the fonts folder.
import io

pub data Unreachable { reason: Text }

// Describes what `path` leads to. Unlike `io.stat`, it only returns none if the name itself is
// gone.
pub fn follow(path: Path) -> io.Stat? {
  found = io.stat(path) catch e { fail Unreachable { reason: e.unquoted() } }
  if found is none and is_at(path) { fail Unreachable { reason: "the link leads nowhere" } }
  found
}

// Whether `path` is known to be a link. One that can't be looked at isn't.
pub fn is_at(path: Path) -> Bool {
  (io.stat_no_follow(path)?.kind is some(:link)) catch _ { false }
}
