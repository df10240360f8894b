# Notes

## Open questions
The protocol's document wasn't at hand. Layouts follow X.Org's `FSproto.h`, and the rest is from memory of the document.

- **Is a 16-bit range a run of codes or a block of rows and columns?** The document compares codes as plain numbers, while X.Org's `xfs` takes a block. Here it's a run, so 0x01FE to 0x0201 is four characters. A font with codes in several rows reports all 256 columns, which makes the two readings agree on the whole font, on whole rows and within one row.
- **May a range reach outside the font's first and last code?** The document calls that a Range error, and so does this server, though `xfs` is more forgiving. A plain list of characters may name any code.

## Rules that must always hold
1. Every number that I'm sent is in the byte order that I declared, whoever else is connected.
2. Whatever bit order, byte order, padding, unit and rectangle I ask for, I decode the picture that the designer drew.
3. A missing character keeps its place in the answer, so no other character lands on the wrong code.
4. Each reply is exactly as long as it says and carries its request's number, and a refused request doesn't spoil the next.
5. A font that I have open never changes under me, so its measurements and bitmaps belong together.
6. A broken or half-saved file is never served, and neither it nor another client takes the other fonts from me.
