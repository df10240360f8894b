# Reviews

## 2027-01-06, of a7340b1
All of this was run on the built server, with a client written for the review. "The new A" is the sample's, and "the old A" is the sample's with `88` on line 30.

### Bugs
**1. A catalogue whose link is pointed outside the fonts folder goes on serving the round before.**
- Input: `fonts/round1/sketch.bdf` has the old A, and `round2/sketch.bdf`, beside the fonts folder, has the new A. In `fonts`, run `ln -s round1 current`, and start the server. Then run `ln -sfn ../round2 current`, wait five seconds, choose `current` and open `sketch`.
- Right answer: `current` is no longer a catalogue, since NOTES.md says that a link "that leads outside, or can't be followed, is skipped and logged once". So choosing it gets a Name error, a client that had chosen it gets no fonts, and clients that asked are told. A server that's started on the same folder does skip it.
- What it did: `current` was still listed, no event was sent, and `sketch` opened with **the old A**. A new client got the old A even after `rm -r round1`, when no file had that drawing. The log had "can't look for new drafts in current/", as for a folder that can't be listed, and no "skipping current". A link that's made to loop, by `ln -sfn current current`, did the same.

**2. A catalogue's link that leads nowhere is never logged.**
- Input: the same start, and then `ln -sfn nowhere current`. Renaming the folder that the link leads to does it too.
- Right answer: it's skipped and logged once, by the same line of NOTES.md.
- What it did: it was skipped, but the log said nothing, then or after a restart. A client that had chosen `current`, `round1` went over to the old A.

### For the owner to decide
The notes allow each of these, but each could hurt.
- **A slip can give a name to a different font.** `o.bdf` has the `FONT` name `fixed`, and `round1/fixed.bdf` is Wide. On `top`, `round1`, `fixed` opens `o.bdf`. Break that file, or put a copy beside it, and `fixed` opens round one's Wide. Before short names, it got a Name error.
- **An older round's short name is refused while its font is redrawn under another file name.** With `sketch.bdf` and `round1/sketch-v1.bdf` on `top`, `round1`, `sketch-v1` gets a Name error, and opens the old A only once `sketch.bdf` is broken. The refusal is the open question in NOTES.md.
- **The old A can show for half a second, and a client that opens it then keeps it.** That was seen on `top`, `round1` when `sketch.bdf` was renamed to `final.bdf` and saved again 0.55 s later, and when a save moved it to `sketch.bdf~` and wrote the new file 0.6 s later. It was seen on `all` when `v2.bdf` was moved from `top` to a folder `a`, and when that folder was renamed to `b`.
- **A folder that differs only in case brings up an older round.** On `a`, `round1`, making an empty folder `A` takes away `a`, and the client gets the old A. The log does say so.
- **A font's link that leads nowhere isn't logged.** If `sketch.bdf` is such a link, a client on `top`, `round1` gets neither round, and the log's only line about it is "serving round1/sketch.bdf".

These limits, which are already accepted, are as described: a save that keeps a file's size and time isn't seen, a stalled overwrite serves a mix, a backup or an older round under another file name is served when the draft breaks, and `a` to `z` is refused for the sample. A listing that hangs, and files or folders without permission, couldn't be set up here. There was no real X client.

### Tried, with nothing found
- 60 random fonts in all 120 formats and both byte orders, decoded from the extents alone. 30,000 random requests, and 5,000 samples with wrong bytes or extreme numbers.
- Names with odd bytes, dots, spaces and 255 characters, as files, folders and short names. A pipe, hard links, and links inside and outside.
- Files that were swapped, renamed, cut short or saved slowly. The fonts folder renamed, deleted, replaced, and reached through a link that changed. Restarts.
- Fonts of about 60 MB, 1 MiB of properties, 31,000 files, and two replies of nearly 4 GiB at once. Another client waited 0.2 s at most, and new drafts still came within two seconds.
- A full server, 8,000 opens sent in one go, a half-closed connection, a stalled request, ten minutes of silence, and README.md's example.
