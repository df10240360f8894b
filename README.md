# Bitmap font proofing server

A TCP server that gives draft bitmap fonts to proofing clients by the X Font Service Protocol 2.0, in the byte order and bitmap layout that each one asks for.

    stet build
    tmp/main --listen 127.0.0.1:7100 --fonts fonts

It serves each `.bdf` file in the folder (BDF is the text format that font editors export), under the name on its `FONT` line. fonts/sketch.bdf is a sample. Save a file, and clients that open the font get the new draft about a second later. If a file is broken, the log says why and on which line.

There's no sign-in, so anyone who can reach the port can read the fonts. Listen on another address to let other machines in.

This draws the sample's B, C and D. It has no C yet.

```python
import socket, struct

server = socket.create_connection(("127.0.0.1", 7100)).makefile("rwb")

def ask(request):
    server.write(request)
    server.flush()
    return server.read(4 * struct.unpack(">4xI", server.read(8))[0] - 8)

server.write(b"B\0\0\2\0\0\0\0")  # big-endian, version 2.0
server.flush()
server.read(4 * struct.unpack(">12xI", server.read(16))[0] - 4)
ask(struct.pack(">BxH3I12p", 15, 7, 1, 0, 0, b"*-sketch-*"))  # OpenBitmapFont
reply = ask(struct.pack(">BBH3I2s2x", 19, 1, 5, 1, 3, 2, b"BD"))  # QueryXBitmaps8
for letter, (at, size) in zip("BCD", struct.iter_unpack(">II", reply[12:36])):
    print(letter, *(f"{row:08b}".replace("0", " ") for row in reply[36 + at:][:size]), sep="\n")
```

## The protocol
All 22 core requests are answered, with all 120 bitmap formats, and the KeepAlive and FontChangeNotify events are sent. These are left out:
- Authorization. Credentials are ignored, and every access context is granted.
- Scaled fonts, aliases, and right-to-left or vertical fonts. Resolutions are remembered, but change nothing.
- Catalogues other than `all`, alternate servers, extensions, and version 1 of the protocol.
- The "busy" answer. A full server just closes a new connection.

NOTES.md has the limits, and two places where the protocol can be read either way.

## What's proved
- **Every format decodes to the same picture.** For any bit order, byte order, padding, unit and rectangle, a glyph's bitmap has exactly its pixels, with no ink cut off. Reading those five choices from the request, where the rectangle's edges are, and reading the glyph from its file are only tested.
- **A missing character shifts nothing.** Ranges become every one of their codes, in order. The nth extents are those of the nth code, and are all zeros exactly when the font lacks it. A missing character's bitmap is empty, and the nth offset is the total size of the bitmaps before it. Reading the codes from the request, joining these steps up, and sending the bitmaps after their offsets are only tested.
- **These numbers are in the byte order given for the reply:** each packet's sequence number and length, and the counts, extents and offsets in replies about glyphs. The other fields, and that the order is the one that the client declared, are only tested.

## What's only tested
The tests also cover errors, patterns, font information, events, broken files, saving a font while it's open, and several clients at once. test/run.stet runs the built server at its limits.

No real X server or `fslsfonts` was at hand, so the server has only been tried with clients that were written for these tests.
