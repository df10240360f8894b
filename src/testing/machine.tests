// The simulated machine that the server runs on: changing its disk, and reading its log and clock.
import file_details
import io
import server/scenarios { Checkpoint, checkpoint, main_host, wait, write_file }

// What a file hid is served within this long of its going.
pub const removal_time = 5s

pub fn time_since(start: Checkpoint) -> Duration { Duration.from_ms(checkpoint().at - start.at) }

// Saves a file in the folder, and returns what the server logs in the next two seconds.
pub fn save(name: Str, contents: [u8]) -> List<Text> {
  since = checkpoint()
  write_file("fonts/{name}", contents)
  wait(2s)
  since.log_lines()
}

pub fn make_folder(name: Str) {
  main_host().run_function(() => io.make_folders("fonts/{name}") catch e { panic("{e}") })
}

pub fn move(from: Path, to: Path) {
  main_host().run_function(() => io.rename(from, to) catch e { panic("{e}") })
}

pub fn set_mode(path: Path, mode: Int) {
  main_host().run_function(() => file_details.chmod(path, mode) catch e { panic("{e}") })
}

pub fn make_link(at: Path, to: Path) {
  main_host().run_function(() => file_details.make_symlink(to, at) catch e { panic("{e}") })
}

// Makes a link, or points it somewhere else, in one step.
pub fn point_link(at: Path, to: Path) {
  make_link("link", to)
  move("link", at)
}

// Returns the lines of the log that contain `text`.
pub fn lines_logged(text: Str, since: Checkpoint = Checkpoint {}) -> List<Text> {
  since.log_lines().filter(line => line.contains(text))
}

pub fn count_logged(text: Str, since: Checkpoint = Checkpoint {}) -> Int {
  lines_logged(text, since).size
}
