// How a scene starts the real main, on a simulated network, disk and clock, and the tests of
// starting and stopping. The other scenes are in src/scenes, with a file for each subject.
import cursor { ByteOrder }
import server/scenarios { checkpoint, run_command, send_sigterm, wait }
import ./testing/client { Client, connect }
import ./testing/machine { make_folder }
import ./testing/samples { old_sketch, sketch, weight, wide }

const arguments: List<Text> = ["--listen", "127.0.0.1:8090", "--fonts", "fonts"]

// Runs `scenario` on a server that starts with these files.
pub fn with_files(files: [(Str, [u8])], scenario: fn()) {
  scenarios.run(main, settings: arguments.map(each => each[..]), files: files, scenario)
}

// The same, but `scenario` has to call `start_server`. Don't use it with `simulate`, which may then
// pause the whole server for seconds at a time, as it does a command.
pub fn before_start(files: [(Str, [u8])], scenario: fn()) {
  scenarios.run(main, autostart: false, files: files, scenario)
}

pub fn start_server() { scenarios.start(arguments) }

// Runs `scenario` on a server that has the sample, `wide`, and two files that give no font.
pub fn with_server(scenario: fn()) {
  files: List<(Str, [u8])> = [
    ("fonts/a-wide.bdf", wide),
    ("fonts/broken.bdf", "STARTFONT 2.1\nFONT broken\n"),
    ("fonts/notes.txt", "not a font"),
    ("fonts/sketch.bdf", sketch),
  ]
  with_files(files, scenario)
}

// Runs `scenario` for a client of `with_server`, in each byte order.
pub fn with_client(scenario: fn(Client)) {
  order = each(ByteOrder.all)
  with_server(() => scenario(connect("a", order)))
}

// Runs `scenario` for a client of a folder that has only the sample.
pub fn with_sample(scenario: fn(Client)) {
  with_files([("fonts/sketch.bdf", sketch)], () => scenario(connect("a", :big)))
}

// Runs `scenario` for a client that has opened the font in `file`, with the id 1.
pub fn with_font(file: Str, order: ByteOrder, scenario: fn(Client)) {
  with_files([("fonts/only.bdf", file)], () => {
    client = connect("a", order)
    client.open(1, "*")
    scenario(client)
  })
}

// Runs `scenario` for a client of a folder that has the sample, an earlier round of it that also
// has a bold font, and an empty folder.
pub fn with_rounds(scenario: fn(Client)) {
  order = each(ByteOrder.all)
  files: List<(Str, [u8])> = [
    ("fonts/sketch.bdf", sketch),
    ("fonts/round1/sketch.bdf", old_sketch),
    ("fonts/round1/bold.bdf", weight("Bold")),
  ]
  with_files(files, () => {
    make_folder("Try")
    wait(1s)
    scenario(connect("a", order))
  })
}

test "the server doesn't start without its folder" with scenarios {
  before_start([], () => {
    expect run_command("--listen 127.0.0.1:8090 --fonts nowhere").exit_code == 1
  })
}

test "a shutdown doesn't wait for an idle client" with scenarios {
  with_client(_ => {
    since = checkpoint()
    send_sigterm()
    expect since.exit_codes() == [0]
    expect checkpoint().at - since.at < 1000
  })
}
