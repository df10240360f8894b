# Bitmap font proofing server

This server lets type designers see draft bitmap fonts on several proofing machines without installing them. It reads the fonts from a folder, and delivers them over TCP by the X Font Service Protocol 2.0, in the byte order and bitmap layout that each client asks for.

## Fetching a glyph
Build the server, and start it on the folder `fonts`, which has the sample font `sketch.bdf`.

```sh
stet build
tmp/main --listen 127.0.0.1:7100 --fonts fonts
```

Once it prints `listening on 127.0.0.1:7100`, run this client in another terminal. It opens the sample, and draws the glyphs from B to D.

```sh
python3 - <<'END'
import socket, struct

server = socket.create_connection(("127.0.0.1", 7100)).makefile("rwb")

def ask(request):
    server.write(request)
    server.flush()
    return server.read(4 * struct.unpack(">4xI", server.read(8))[0] - 8)

server.write(b"B\0\0\2\0\0\0\0")  # big-endian, version 2.0
server.flush()
server.read(4 * struct.unpack(">12xI", server.read(16))[0] - 4)
# To choose the catalogue round1 (see "Rounds"), send SetCatalogues, which has no reply:
# server.write(struct.pack(">BBH8p", 4, 1, 3, b"round1"))
ask(struct.pack(">BxH3I8p", 15, 6, 1, 0, 0, b"sketch"))  # OpenBitmapFont
reply = ask(struct.pack(">BBH3I2s2x", 19, 1, 5, 1, 3, 2, b"BD"))  # QueryXBitmaps8
for letter, (at, size) in zip("BCD", struct.iter_unpack(">II", reply[12:36])):
    print(letter)
    for row in reply[36 + at:][:size]:
        print(f"{row:08b}".replace("0", ".").replace("1", "#"))
END
```

The client prints this. The sample has no C yet, so that bitmap is empty, and the D keeps its place.

```text
B
####....
#...#...
#...#...
####....
#...#...
#...#...
####....
C
D
####....
#...#...
#...#...
#...#...
#...#...
#...#...
####....
```

## Serving your own drafts
The server offers each `.bdf` file in the folder under the name on its `FONT` line. BDF is the text format that font editors export. Save a file, and clients that open the font get the new draft about a second later. If a file is broken, the log says why and on which line. It also warns if ink is cut off for being outside a glyph's `BBX`.

Listen on another address to let other machines in. There's no sign-in, so anyone who can reach the port can read the fonts in every catalogue.

## Rounds
Each folder directly inside the fonts folder is a *catalogue*, and the files beside them are the catalogue `top`. To keep a round of drawings, copy its files to a new folder, and go on drawing. Their `FONT` names can stay the same.

    mkdir fonts/round1
    cp fonts/*.bdf fonts/round1/

A folder's name may have ASCII letters, digits, spaces, `.`, `_` and `-`. Ignoring case, it can't be `top`, `all` or another folder's. A folder that breaks these rules is skipped, and the log says so.

A link to a folder inside the fonts folder is a catalogue too, so `ln -sfn round1 fonts/current` gives a round a second name. A link that leads outside, loops or leads nowhere is skipped, whatever it led to before. So is one that leaves the fonts folder by `..`, even if it comes back in, as `../fonts/round1` does.

A client gets `top` until it chooses a list of catalogues with SetCatalogues, as the comment in the example above shows. An X server does that for a font path such as `tcp/HOST:7100/round1`, or `tcp/HOST:7100/top+round1`. Each `FONT` name comes from the first catalogue on the list that has a *whole* file with it, which is one that was read without an error. The name `all` stands for `top` and then every folder in the order of their names.

A slip doesn't bring up an older round. If `sketch.bdf` is broken, unreadable or not yet read, a client on `top`, `round1` gets nothing from `round1/sketch.bdf`. **That goes by the exact file name alone,** since a broken file has no `FONT` name to go by. If the older round's file is `sketch-v1.bdf` or `Sketch.bdf`, the client gets the old drawing, so keep a font's file name the same in every round. It also gets the old drawing if you remove `sketch.bdf`.

A rename, a move, or a save that first moves the file aside doesn't bring up an older round either. **For at least two seconds after a file goes from a catalogue,** whatever it kept from clients stays kept from them, in listings and by any name. This is called a *hold*. After that the file may count as removed, and with nothing else to read, what it hid is served **within five seconds** of its going. A draft that's saved or renamed within its catalogue doesn't wait for the hold, but one that's moved to a later catalogue does. A whole catalogue that's deleted or renamed holds nothing back.

**Don't keep a backup beside its draft.** Put it in a catalogue of its own, which only clients that choose it or `all` will see. Or put it where nobody will: in a folder whose name starts with a dot, such as `fonts/.backups`, in a deeper one, such as `fonts/round1/old`, or outside the fonts folder. A copy in the same catalogue has the same `FONT` name as its draft, and the server can't know which you mean, so it serves neither while both are whole. Worse, if a slip then breaks the draft, the copy is the only whole file with that name, and people proof the old drawing.

## Short names
A reviewer can also open a font by its *short name*, which is its file's name without the final `.bdf`, ignoring case. So `sketch` opens `sketch.bdf`, and a draft that's saved as `fixed.bdf` stands in for `fixed`. The font's `FONT` property is still its full name. A file only has a short name if that has nothing but ASCII letters, digits, spaces, `.`, `_` and `-`.

| A client that has chosen | and asks for | gets |
|-|-|-|
| nothing, or `top`, `round1` | `sketch` or `SKETCH` | `sketch.bdf` |
| `round1`, `top` | `sketch` | `round1/sketch.bdf` |
| any of those | `sketch.bdf`, `round1/sketch`, `sket` or `sketch*` | a Name error |

`FONT` names are tried first, so a font on offer whose `FONT` name is `fixed` comes before `fixed.bdf`. Short names follow the files as they come, go or are renamed. They're neither listed nor matched in a listing.

A short name belongs to the first chosen catalogue that has a whole file with it, and is refused if two there have it, as `sketch.bdf` and `Sketch.bdf` do. **It only opens a font that the client could open by its `FONT` name.** If you rename `sketch.bdf` to `final.bdf`, a client on `top`, `round1` gets a Name error for `sketch`, since `final.bdf` has the `FONT` name of `round1/sketch.bdf`. And to make a draft stand in for `fixed`, rename its file, since a copy or a link beside it would share its `FONT` name.

## Accepted limits
The server only knows what it finds when it looks at the folders, so it has these limits.
- A change that keeps both a file's size and its time isn't seen.
- If a save writes over a file without emptying it, and stalls, a mix of both drafts may be served until the save is done.
- A save that moves a file right out of its folder, and at once starts a new one that stalls half-written, looks like a broken draft. A backup, or an older round under another file name, may then be served, as it may for any broken draft.
- If a backup is removed and its draft is saved at once, the name stays withdrawn until the hold ends, because the server can't tell which of the two was the backup.
- A file that goes before it's ever read holds only its file name.
- A folder that has never been listable hides nothing in later catalogues.
- A subfolder whose listing hangs, and doesn't fail, may hold up new drafts.

## The protocol
All 22 core requests are answered, with all 120 bitmap formats, and the KeepAlive, CatalogueChangeNotify and FontChangeNotify events are sent. These are left out:
- There's no authorization. Credentials are ignored, and an access context is granted without them.
- There are no scaled fonts, no aliases other than short names, and no right-to-left or vertical fonts. Resolutions are remembered, but change nothing.
- There are no alternate servers or extensions, and the server doesn't speak version 1 of the protocol.
- The "busy" answer is never sent. A full server just closes a new connection.

The protocol's document wasn't at hand. Layouts follow X.Org's `FSproto.h`, and the rest is from memory of the document. NOTES.md has the limits on sizes and times, and the rules for ranges, where the protocol can be read either way.

## What's proved
`stet prove` proves these statements for every input. They're about the bytes that the server sends, on a connection that doesn't fail partway, and about files as the server last read them. They don't rule out a panic, or running out of time or memory, and they rest on the jobs in the next section.

- **Every number is in the byte order that the client declared.** Each kind of packet also has its fields in their places.
- **Every format decodes to the glyph's picture.** Just the protocol's 120 formats are accepted. In each, a client that goes by the measurements it's sent sees exactly the ink that was read for the glyph.
- **A missing character shifts nothing.** The nth extents and the nth bitmap in a reply are those of the nth code that was asked for. A missing character has an empty bitmap, and only a missing one has extents of all zeros. A well-formed query about an open font is always answered, unless a range runs backward or reaches outside the font's first and last code, or the query is over a size limit in NOTES.md.
- **Each packet is exactly as long as it says, and has its request's number.** The server reads just the length that a request states. It then sends whole replies, if the request has any, or else one error, which leaves the client's fonts and settings as they were. Events come only between requests.
- **A query about a font is read correctly,** and so is the id in an open or a close.
- **An open font never changes.** Until the client closes it, its information, extents and bitmaps all come from the font as it was opened, whatever the client chooses next and whatever happens to the file.
- **Only a file that was read without an error is served.** Such a file has an `ENDFONT` line, exactly one `CHARS` line, and at least as many `ENCODING` lines as that declares. None of those has a number below -1, and its font has exactly the codes up to 65535 that they give.
- **No bad file or subfolder stops the others from being read,** and no client can change the fonts in a catalogue.
- **A font comes from the only whole file with its name in the first chosen catalogue that has one.** Such a font is offered, to list or to open, except in two cases. One is that an earlier catalogue has a file with the same file name which is broken, unreadable or not yet read. The other is that the server is holding the name back because a file has just gone.
- **Catalogues that a client hasn't chosen don't change its fonts,** whatever name it asks for, unless it has chosen `all`. Only its own SetCatalogues changes its choice.
- **A font on offer comes before any short name.** If a name or a pattern matches fonts on offer, the first of them in a listing is opened. A font whose file is broken, or shares its `FONT` name, isn't on offer, so its name may then open another file as a short name.
- **A font that's opened by a short name comes from a file with that short name,** and is one that no earlier catalogue hides. The first chosen catalogue that has a whole file with the short name decides. It only refuses if two whole files there have the short name, or if that file's font isn't on offer to the client. A name is also refused while it's held back as the short name or the `FONT` name of a file that has just gone.
- **While a name is held for a file that has gone, it opens no font of that name in a later catalogue.** If it's held as a name that two files shared, it doesn't open the backup either.

## What's only tested
Nothing is proved about the following jobs, which `stet test --scripts` tests.
- **Keeping up with the folders is only tested.** That covers finding each folder and file, skipping a bad folder, getting no fonts from a bad link, noticing a save or a rename, reading the right file, and bringing the catalogues and the clients up to date. It also covers keeping one folder's files out of another's catalogue, and all that the log says.
- **Working out holds is only tested.** That covers noticing that a file has gone, which names it holds, and for how long.
- **Most of reading a font is only tested.** That covers accepting a good file, reading each glyph's pixels and measurements, working out the font's flags, and fitting extents and bounds tightly to the ink. It also covers the ways for a file to be broken that aren't named above, such as a quoted ascent, descent or default character.
- **Working out what a client means is only tested.** That covers reading the name in an open and the requests that aren't named above, matching a pattern, comparing names without case, and which characters a short name may have. It also covers finding the client's chosen catalogues, putting them in order, and what `all` stands for.
- **Choosing an answer is only tested,** except for queries of extents and bitmaps. That covers which kind of packet is sent and what goes in it, which error is sent, and which events a client gets. It also covers the order of a listing, how many replies it has, and that it has each name once.

The tests go about it in these ways.
- Generated fonts are saved as BDF and served, and a client that shares no code with the server has to see them as they were drawn. With their boxes narrowed, the log has to warn of the first line that loses ink, and of nothing else.
- The sample is read with slips in each line, with each run of lines lost, with holes of zeros, and with each depth of pixel on each line of its header. A mistyped value has to be blamed on its own line. A smaller font is read with each run of lines pasted in again, and with properties that resemble keywords.
- Generated saves, half-saves, removals, renames, opens and closes are compared with a plain model. So are two clients' fonts, short names and events, while they choose catalogues and files and folders come and go. Other tests make a file or a folder unreadable.
- A client keeps opening a font while its file is renamed, moved or saved by way of another name, beside each kind of old drawing, and while a scan is held up. Links are pointed from each kind of target to each other.
- Generated requests are sent in one go, and several clients ask at once.
- test/run.stet runs the built server at its limits, and with 100 catalogues, beside a client that has stopped reading. That one client doesn't hold up another is tested only there.

No real X server or `fslsfonts` was at hand, so the server has only been tried with clients that were written for these tests. The claims and those clients follow the same reading of the protocol.
