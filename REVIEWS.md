# Reviews

## 2027-01-06, of a7340b1
All of this was run on the built server, with a client written for the review. "The new A" is the sample's, and "the old A" is the sample's with `88` on line 30.

### Bugs
**1. A catalogue whose link is pointed outside the fonts folder goes on serving the round before.**
- Input: `fonts/round1/sketch.bdf` has the old A, and `round2/sketch.bdf`, beside the fonts folder, has the new A. In `fonts`, run `ln -s round1 current`, and start the server. Then run `ln -sfn ../round2 current`, wait five seconds, choose `current` and open `sketch`.
- Right answer: `current` is no longer a catalogue, since NOTES.md says that a link "that leads outside, or can't be followed, is skipped and logged once". So choosing it gets a Name error, a client that had chosen it gets no fonts, and clients that asked are told. A server that's started on the same folder does skip it.
- What it did: `current` was still listed, no event was sent, and `sketch` opened with **the old A**. A new client got the old A even after `rm -r round1`, when no file had that drawing. The log had "can't look for new drafts in current/", as for a folder that can't be listed, and no "skipping current". A link that's made to loop, by `ln -sfn current current`, did the same.

**2. A catalogue's link that leads nowhere is never logged.**
- Input: the same start, and then `ln -sfn nowhere current`. Renaming the folder that the link leads to does it too.
- Right answer: it's skipped and logged once, by the same line of NOTES.md.
- What it did: it was skipped, but the log said nothing, then or after a restart. A client that had chosen `current`, `round1` went over to the old A.

### For the owner to decide
The notes allow each of these, but each could hurt.
- **A slip can give a name to a different font.** `o.bdf` has the `FONT` name `fixed`, and `round1/fixed.bdf` is Wide. On `top`, `round1`, `fixed` opens `o.bdf`. Break that file, or put a copy beside it, and `fixed` opens round one's Wide. Before short names, it got a Name error.
- **An older round's short name is refused while its font is redrawn under another file name.** With `sketch.bdf` and `round1/sketch-v1.bdf` on `top`, `round1`, `sketch-v1` gets a Name error, and opens the old A only once `sketch.bdf` is broken. The refusal is the open question in NOTES.md.
- **The old A can show for half a second, and a client that opens it then keeps it.** That was seen on `top`, `round1` when `sketch.bdf` was renamed to `final.bdf` and saved again 0.55 s later, and when a save moved it to `sketch.bdf~` and wrote the new file 0.6 s later. It was seen on `all` when `v2.bdf` was moved from `top` to a folder `a`, and when that folder was renamed to `b`.
- **A folder that differs only in case brings up an older round.** On `a`, `round1`, making an empty folder `A` takes away `a`, and the client gets the old A. The log does say so.
- **A font's link that leads nowhere isn't logged.** If `sketch.bdf` is such a link, a client on `top`, `round1` gets neither round, and the log's only line about it is "serving round1/sketch.bdf".

These limits, which are already accepted, are as described: a save that keeps a file's size and time isn't seen, a stalled overwrite serves a mix, a backup or an older round under another file name is served when the draft breaks, and `a` to `z` is refused for the sample. A listing that hangs, and files or folders without permission, couldn't be set up here. There was no real X client.

### Tried, with nothing found
- 60 random fonts in all 120 formats and both byte orders, decoded from the extents alone. 30,000 random requests, and 5,000 samples with wrong bytes or extreme numbers.
- Names with odd bytes, dots, spaces and 255 characters, as files, folders and short names. A pipe, hard links, and links inside and outside.
- Files that were swapped, renamed, cut short or saved slowly. The fonts folder renamed, deleted, replaced, and reached through a link that changed. Restarts.
- Fonts of about 60 MB, 1 MiB of properties, 31,000 files, and two replies of nearly 4 GiB at once. Another client waited 0.2 s at most, and new drafts still came within two seconds.
- A full server, 8,000 opens sent in one go, a half-closed connection, a stalled request, ten minutes of silence, and README.md's example.

## 2027-01-06, second review, of aa8f0cf
This looked where the review above didn't, on the built server and with a new client. The code hasn't changed, so that review's two bugs are still open.

### Bugs
**3. Renaming a draft just after a large font is saved serves its backup, or an older round.**
- Input: `sketch.bdf` has the new A, and `backup.bdf` beside it has the old A. Start the server, and save `big.bdf` beside them, with the `FONT` name `big` and 65,000 glyphs of 16 by 16 (10 MB). Between 0.5 and 1.1 s later, run `mv sketch.bdf final.bdf`. Meanwhile keep opening the sample by its `FONT` name. To hit it at will, rename as soon as the server's processor time starts to rise.
- Right answer: a Name error throughout. Two whole files have the name at every moment (rule 8), and NOTES.md says that over a rename "a shared name stays withdrawn until the next scan".
- What it did: the log said "serving backup.bdf", and for a second the name opened with **the old A**, in 7 of 40 runs. By rule 5, a client that opens it then keeps it.
- With `round1/sketch.bdf` in place of the backup, a client on `top`, `round1` should get the new A or a Name error, since "the catalogue keeps its `FONT` names from later ones". It got **the old A** for half a second, in 11 of 40 runs.
- So did a client on `top`, `b`, `round1` that opened `sketch`, when the new A was moved by `mv b/sketch.bdf sketch.bdf`, in 13 of 40 runs.
- Without the save of `big.bdf`, none of 120 runs went wrong. Unlike the half seconds in the review above, each of these is one rename of one file, which the notes cover.

### For the owner to decide
- **Taking away a round's permissions doesn't withdraw it.** After `chmod 000 a`, a client could still open the fonts in `a`, as for any folder that can't be listed. `chmod 444 a` did withdraw them.
- **A link that goes out and comes back in is skipped.** `ln -s ../fonts/round2 current` leads to a folder inside the fonts folder, but the log says "access is denied". The same link by its absolute path works.
- **A stray minus drops a glyph with no warning.** With `ENCODING -65`, the sample is served without its A. BDF has only -1 for a glyph with no code.
- **Each open takes longer with more fonts chosen.** On `all`, with 30,000 different names in 100 catalogues, 3,000 opens took 60 s, though another client waited only 0.05 s. With two rounds of 1,000 fonts, an open took 0.4 ms.

### Tried, with nothing found
- Files and folders without permission, at the start and later, with the server started without root's right to ignore permissions.
- Links by absolute path, with a final slash, in a chain, and to the fonts folder itself. `--fonts` as `.`, `..` and other odd paths. File times from 1901 to 2446. Files over 64 MiB.
- `FONT` names with UTF-8, Latin-1, brackets, quotes and backslashes. Files with CRLF, tabs, BDF 2.2's vertical metrics, trailing zeros, or a second font after the first.
- A save while the server was full, with 64, 256 and 1,024 file descriptors. Thirty saves of a large font, with no growth in memory after the first few.
- Twenty minutes of silence, with and without an answer to KeepAlive. A 9 MB reply read at 7 and 50 KB a second, and a request that took five minutes to arrive.

There was still no real X client, and no listing that hangs.
