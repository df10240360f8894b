// Symbolic links in the fonts folder.
import io

// Whether `path` is known to be a link. One that can't be looked at isn't.
pub fn is_at(path: Path) -> Bool {
  (io.stat_no_follow(path)?.kind is some(:link)) catch _ { false }
}
