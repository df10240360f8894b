// fontproof --listen HOST:PORT --fonts FOLDER
//
// Serves the BDF fonts in a folder by the X Font Service Protocol 2.0.

import cli
import net
import tasks
import server/listener
import ./shelf { Fonts, Shelf }
import ./talk
import ./tree

data Options {
  listen: net.Address,  // where clients connect, usually on port 7100
  fonts: cli.File,      // the folder of .bdf files, and of folders of them
}

Options is cli.Cli { fonts as "--fonts" }

// The exit code is 2 for a bad option, and 1 for any other failure.
fn main() {
  Options { listen: address, fonts } = cli.read<Options>("fontproof")
  with Fonts = Shelf() {
    loaded = tree.load(fonts.path())
    has_listened = listener.serve(
      address.host,
      address.port,
      talk.options,
      port => Console.line("listening on {address.line_with_port(port)}"),
      connection => talk.handle_connection(edit connection),
      talk.send_goodbye,
      background: () => {
        var watched = copy loaded  // A task can't change what it captures.
        watched.watch()
      },
    )
    if not has_listened { tasks.quit(1) }
  }
}
