# Notes

## Rules that must always hold
1. Every number that I'm sent is in the byte order that I declared, whoever else is connected.
2. Whatever bit order, byte order, padding, unit and rectangle I ask for, I decode the picture that the designer drew.
3. A missing character keeps its place in the answer, so no other character lands on the wrong code.
4. Each reply is exactly as long as it says and carries its request's number, and a refused request doesn't spoil the next.
5. A font that I have open never changes, whatever I choose next and whatever happens to its folder, so its measurements and bitmaps belong together.
6. A broken or half-saved file is never served, and neither it nor another client takes the other fonts from me. The one exception is a font in a later one of my catalogues whose file has exactly the broken file's name. README.md has the limit for a save that stalls while it writes over a file.
7. A file with fewer glyphs than it declares is never served.
8. Each font that I list or open comes from the only whole file with its name in the first of my chosen catalogues that has one.
9. No catalogue that I haven't chosen, and no other client's choice, changes the fonts that I'm offered.
10. A name or pattern that matches a font on offer opens that font, whatever short names there are.
11. A font that I open by a short name comes from a file with that short name.
12. A link that leads outside the fonts folder, or can't be followed, gives me no fonts, whatever it led to before, and the log names it.
13. A file with an `ENCODING` number below -1 is never served.
14. A drawing that's kept from me both before and after one rename or move of a file, or a save that moves it aside for under two seconds, is never served to me in between. The one limit is a save that moves the file right out of its folder, and at once starts a new one that stalls half-written. That looks like a broken draft, so I may get a backup, or an older round under another file name.

## Other rules
**Catalogues**
- Each folder directly inside the fonts folder is a catalogue, even if it's empty, and the files beside them are the catalogue `top`. They come and go with no restart. Deeper folders, and names that start with a dot, are ignored.
- A folder is skipped, and logged once, if its name has anything but ASCII letters, digits, spaces, `.`, `_` and `-`, or is, ignoring case, `top`, `all` or another folder's.
- A link to a folder inside the fonts folder is a catalogue too. One that leads outside, or can't be followed, is skipped and logged once, and any catalogue that it was is deleted. A renamed folder, even if only its case changes, is one catalogue deleted and another added.
- A link that leads nowhere is logged once, at the start or later: as a file that isn't served if it has a font file's name, and otherwise as a skipped folder. A name that's ignored for its dot or its depth isn't logged.
- A subfolder that can't be listed is logged once, keeps any fonts that it has, and holds up neither the others nor the start.
- ListCatalogues gives `all`, `top` and the folders' names as spelled, which are matched, ordered and limited as font names are.
- SetCatalogues chooses an ordered list for one connection, ignoring case. `all` stands for `top` and then every folder, present or future, in listing order. A catalogue that comes twice keeps its first place. An unknown name gets a Name error, and changes nothing.
- A new connection, or an empty list, chooses `top`. GetCatalogues then gives `top`, and otherwise the list as it was sent. A chosen catalogue that disappears stays chosen, and is empty until it's back.
- The chosen catalogues' fonts make one list, with each name once. A `FONT` name belongs to the first that has a whole file with it. The client gets no font of that name if two whole files there share it, or if an earlier chosen catalogue has a file with exactly that file's name which is broken, unreadable or not yet read.
- A changed file counts as what it last was until it's read again, so only a new file is "not yet read". A link that leads nowhere is an unreadable file, and a folder is never a file.
- CatalogueChangeNotify says that catalogues were added, deleted or both. FontChangeNotify tells a client only of changes to the fonts that it can open, and never of its own SetCatalogues.

**Short names**
- A file's short name is its name without the final `.bdf`, in any case, if that has only ASCII letters, digits, spaces, `.`, `_` and `-`. Only OpenBitmapFont tries it, ignoring case, and only if no font on offer matches. A `FONT` name that's withdrawn matches nothing.
- A short name belongs to the first chosen catalogue that has a whole file with it. It gets a Name error if two whole files there have it, as `a.bdf` and `a.BDF` do, or if the client isn't offered that very file's font. It never passes to a later catalogue instead, so it can't reach a round that its `FONT` name can't.
- A file that's broken, unreadable or not yet read has no short name. By rule 6, it hides only a later file with exactly its name, so a broken `Sketch.bdf` leaves `sketch` to `round1/sketch.bdf`.

**Files that go**
- When a file goes from a catalogue, whatever it kept from clients is *held* for at least two seconds, and until the files that were saved by then have been read. With nothing else to read, it's served within five seconds. The file's own font goes at once, so clients may hear of two changes.
- A whole file holds its `FONT` name and its short name from later catalogues, even one that it has moved to, and from its own if another file there shared them. If it didn't share its `FONT` name, no short name stands in for that. A file that was broken, unreadable or never read holds only its file name.
- A file has gone if its name has, if it can no longer be reached by that name, or if it has another name in the same folder and a new file has its old one. One that's written over, or replaced in one step, has only changed. A whole catalogue that's deleted or renamed holds nothing.
- A hold goes on while a file that has taken its name waits to be read. If a file goes before it's read, its catalogue's holds start again.

**Files**
- These rules hold within each catalogue, so different catalogues may share a `FONT` name. The log names a folder's file as `round1/sketch.bdf`.
- Only `.bdf` files are read. Names that start with a dot are skipped, and a link has to stay inside the folder that it's in. So one round can't link to another's file.
- A changed file is read once it has stayed the same for half a second.
- A file that becomes broken is withdrawn, so that nobody proofs the version before it by mistake.
- If the fonts folder can't be listed, the server doesn't start. If that happens later, it keeps the catalogues and fonts that it has.
- While two or more whole files have the same `FONT` name, ignoring case, none of them is listed or opened, and the log gives each one's file name with another's. Once just one has the name, it's served again. Clients hear of both changes as of any font that goes or comes.
- A new copy only counts once it's read, up to a second after it's saved.
- A file that's broken, or can't be read, shares a name with nothing.
- A file is broken if it's cut short, has no glyph with a code, has two glyphs with one code, or has `*` or `?` in its font's name.
- A file is broken if an `ENCODING` line has a number below -1, or if the value of its `FONT_ASCENT`, `FONT_DESCENT` or `DEFAULT_CHAR` property is quoted. The log gives that line.
- A gray font is broken. That's one whose `SIZE` has a fourth number other than 1, or that has `BITS_PER_PIXEL` with any value but the number 1, as a property or as a line of its header.
- A file needs exactly one `CHARS` line, with a whole number from 0 up, outside its properties and glyphs and before `ENDFONT`. If it has fewer glyphs than that, counting those that are left out, it's broken, and the log has that line and both numbers. More glyphs are fine. A property named `CHARS` or `ENCODING` is only a property if its value is a quoted string. The count after `STARTPROPERTIES` isn't checked.
- It's broken too if a glyph's lines have no `STARTCHAR` or come after `ENDFONT`, if a glyph has two of `ENCODING`, `DWIDTH` or `BBX`, if `ENDPROPERTIES` has no start, if `FONT` or `STARTPROPERTIES` is repeated or is inside a glyph, or if a second `STARTFONT` or a zero byte comes before `ENDFONT`. A keyword that the server doesn't know is skipped.
- Each glyph needs its own `DWIDTH`, even if the font has one. A file can't start with a byte order mark.
- Ink outside a glyph's `BBX` is cut off, as it is in an installed font. Each time such a file is read whole, even if it shares its name, the log has one warning with the file's name and the first line that has such ink, in any glyph. Padding of zeros gets none.
- A glyph with no code, or one over 65535, is left out.
- A file may have 64 MiB, its properties 1 MiB, and its font's name 255 bytes. A glyph may reach 2048 pixels from its origin.

**Answers**
- A 16-bit range is a run of codes, and not a block of rows and columns as in X.Org's `xfs`, so 0x01FE to 0x0201 is four characters. A font with codes in several rows reports all 256 columns, which makes the two readings agree on the whole font, on whole rows and within one row.
- A range that reaches outside the font's first and last code gets a Range error, so `a` to `z` is refused for the sample, whose last glyph is `j`. A plain list of characters may name any code.
- Fonts are listed in the order of their lower-case names, and a pattern opens the first that it matches.
- Extents are those of the ink, without any blank margin that `BBX` has. A blank glyph of no width has both bearings at 1, so that it doesn't look missing.
- The default character is reported, as 0xFFFF if there's none, but is never sent in a missing one's place.
- Without `FONT_ASCENT` or `FONT_DESCENT`, the glyphs' largest is used. The `FONT` property is always the font's name.
- A query may name 262,144 characters, and its bitmaps have to total under 4 GiB. A client may have 16,384 fonts open, and as many access contexts. Beyond those it gets an Alloc error.

**Connections**
- A client that's silent for ten minutes is sent a KeepAlive, and is disconnected if it's silent for ten more. One that stalls for a minute partway through a request or a reply is disconnected.
- A connection is closed if it doesn't start with `B` or `l`, and after the Length error for a request of length 0.
