# Notes

## Rules that must always hold
1. Every number that I'm sent is in the byte order that I declared, whoever else is connected.
2. Whatever bit order, byte order, padding, unit and rectangle I ask for, I decode the picture that the designer drew.
3. A missing character keeps its place in the answer, so no other character lands on the wrong code.
4. Each reply is exactly as long as it says and carries its request's number, and a refused request doesn't spoil the next.
5. A font that I have open never changes, whatever I choose next and whatever happens to its folder, so its measurements and bitmaps belong together.
6. A broken or half-saved file, such as one with fewer glyphs than it declares or an `ENCODING` number below -1, is never served. Neither it nor another client takes the other fonts from me, except for a font in a later one of my catalogues whose file has exactly the broken file's name. README.md has the limit for a save that stalls while it writes over a file.
7. Each font that I list or open comes from the only whole file with its name in the first of my chosen catalogues that has one. No catalogue that I haven't chosen, and no other client's choice, changes the fonts that I'm offered.
8. A name or pattern that matches a font on offer opens that font. Any other name can only open a font from a file with that short name.
9. A link that leads outside the fonts folder, or can't be followed, gives me no fonts, whatever it led to before, and the log names it.
10. A drawing that's kept from me both before and after one rename or move of a file, or a save that moves it aside for under two seconds, is never served to me in between. The one limit is a save that moves the file right out of its folder, and at once starts a new one that stalls half-written. That looks like a broken draft, so I may get a backup, or an older round under another file name.

## Other rules
**Catalogues**
- Catalogues come and go with no restart, and an empty folder is one too. A folder or a link that comes to be skipped is a catalogue deleted. A renamed folder, even if only its case changes, is one catalogue deleted and another added.
- A skipped folder or link is logged once, at the start or later. A name that's ignored for its dot or its depth isn't logged.
- If the fonts folder can't be listed, the server doesn't start. If that happens later, it keeps the catalogues and fonts that it has. A subfolder that can't be listed is logged once, keeps any fonts that it has, and holds up neither the others nor the start.
- ListCatalogues gives `all`, `top` and the folders' names as spelled, which are matched, ordered and limited as font names are.
- SetCatalogues ignores case, and its `all` takes in folders that come later. A catalogue that comes twice keeps its first place. An unknown name gets a Name error, and changes nothing.
- An empty list chooses `top`. GetCatalogues gives `top` for that and for a new connection, and otherwise the list as it was sent. A chosen catalogue that disappears stays chosen, and is empty until it's back.
- CatalogueChangeNotify says that catalogues were added, deleted or both. FontChangeNotify tells a client only of changes to the fonts that it can open, and never of its own SetCatalogues.

**Short names**
- A short name that its catalogue refuses never passes to a later catalogue.
- A file that's broken, unreadable or not yet read has no short name, so a broken `Sketch.bdf` leaves `sketch` to `round1/sketch.bdf`.

**Files that go**
- A file has gone if its name has, if it can no longer be reached by that name, or if it has another name in the same folder and a new file has its old one. One that's written over, or replaced in one step, has only changed.
- The file's own font goes at once, and what it hid comes when its hold ends, so clients may hear of two changes.
- A whole file holds its `FONT` name and its short name from later catalogues, and from its own if another file there shared them. If it didn't share its `FONT` name, no short name stands in for that. A file that was broken or unreadable holds only its file name.
- After its two seconds, a hold goes on until the files that were saved by then have been read, and while a file that has taken its name waits to be read. If a file goes before it's read, its catalogue's holds start again.

**Files**
- A font file's name ends in `.bdf`, in any case, and doesn't start with a dot. A folder is never a font file. The log names a folder's file as `round1/sketch.bdf`.
- A link to a file has to stay inside the folder that it's in, so one round can't link to another's file. A link that leads nowhere, and has a font file's name, is an unreadable file, and is logged once as a file that isn't served.
- A new or changed file is read once it has stayed the same for half a second. Until then a changed file counts as what it last was, so only a new file is "not yet read".
- A file that becomes broken is withdrawn, so that nobody proofs the version before it by mistake.
- Only whole files in one catalogue can share a `FONT` name, which they do ignoring case. The log gives each one's file name with another's. Once just one has the name, it's served again. Clients hear of both changes as of any font that goes or comes.
- Ink outside a glyph's `BBX` is cut off, as it is in an installed font. Each time such a file is read whole, even if it shares its name, the log has one warning with the file's name and the first line that has such ink, in any glyph. Padding of zeros gets none.
- A glyph with no code, or one over 65535, is left out. A keyword that the server doesn't know is skipped, and the count after `STARTPROPERTIES` isn't checked.
- A file is broken if any of these is true:
  - It starts with a byte order mark, is cut short, or has a zero byte or a second `STARTFONT` before `ENDFONT`.
  - It's over 64 MiB, its properties are over 1 MiB, its font's name is over 255 bytes or has `*` or `?`, or a glyph reaches over 2048 pixels from its origin.
  - `FONT` or `STARTPROPERTIES` is repeated or is inside a glyph, `ENDPROPERTIES` has no start, or a glyph's lines have no `STARTCHAR` or come after `ENDFONT`.
  - It doesn't have exactly one `CHARS` line, with a whole number from 0 up, outside its properties and glyphs and before `ENDFONT`. A property named `CHARS` or `ENCODING` is only a property if its value is a quoted string.
  - It has fewer glyphs than `CHARS` says, counting those that are left out. The log has that line and both numbers. More glyphs are fine.
  - A glyph has two of `ENCODING`, `DWIDTH` or `BBX`, or has no `DWIDTH` of its own, even if the font has one.
  - No glyph has a code, or two glyphs have the same one.
  - An `ENCODING` line has a number below -1, or the value of the `FONT_ASCENT`, `FONT_DESCENT` or `DEFAULT_CHAR` property is quoted. The log gives that line.
  - Its font is gray. That's one whose `SIZE` has a fourth number other than 1, or that has `BITS_PER_PIXEL` with any value but the number 1, as a property or as a line of its header.

**Answers**
- A 16-bit range is a run of codes, and not a block of rows and columns as in X.Org's `xfs`, so 0x01FE to 0x0201 is four characters. A font with codes in several rows reports all 256 columns, which makes the two readings agree on the whole font, on whole rows and within one row.
- A range that reaches outside the font's first and last code gets a Range error, so `a` to `z` is refused for the sample, whose last glyph is `j`. A plain list of characters may name any code.
- Fonts are listed in the order of their lower-case names, and a pattern opens the first that it matches.
- Extents are those of the ink, without any blank margin that `BBX` has. A blank glyph of no width has both bearings at 1, so that it doesn't look missing.
- The default character is reported, as 0xFFFF if there's none, but is never sent in a missing one's place.
- Without `FONT_ASCENT` or `FONT_DESCENT`, the glyphs' largest is used. The `FONT` property is always the font's name.
- A query may name 262,144 characters, and its bitmaps have to total under 4 GiB. A client may have 16,384 fonts open, and as many access contexts. Beyond those it gets an Alloc error.

**Connections**
- A client that's silent for ten minutes is sent a KeepAlive, and is disconnected if it's silent for ten more. One that stalls for a minute partway through a request or a reply is disconnected.
- A connection is closed if it doesn't start with `B` or `l`, and after the Length error for a request of length 0.
