STARTFONT 2.1
COMMENT A sample draft. Its C hasn't been drawn yet.
FONT -Draft-Sketch-Medium-R-Normal--10-100-75-75-P-60-ISO8859-1
SIZE 10 75 75
FONTBOUNDINGBOX 12 9 -1 -2
STARTPROPERTIES 4
FAMILY_NAME "Sketch"
FONT_ASCENT 8
FONT_DESCENT 2
DEFAULT_CHAR 32
ENDPROPERTIES
CHARS 6
STARTCHAR space
ENCODING 32
SWIDTH 400 0
DWIDTH 4 0
BBX 0 0 0 0
BITMAP
ENDCHAR
STARTCHAR A
ENCODING 65
SWIDTH 600 0
DWIDTH 6 0
BBX 5 7 0 0
BITMAP
20
50
88
88
F8
88
88
ENDCHAR
STARTCHAR B
ENCODING 66
SWIDTH 600 0
DWIDTH 6 0
BBX 5 7 0 0
BITMAP
F0
88
88
F0
88
88
F0
ENDCHAR
STARTCHAR D
ENCODING 68
SWIDTH 600 0
DWIDTH 6 0
BBX 5 7 0 0
BITMAP
F0
88
88
88
88
88
F0
ENDCHAR
STARTCHAR W
ENCODING 87
SWIDTH 1200 0
DWIDTH 12 0
BBX 11 7 0 0
BITMAP
8420
8420
8420
4A40
4A40
3180
2080
ENDCHAR
STARTCHAR j
ENCODING 106
SWIDTH 300 0
DWIDTH 3 0
BBX 3 9 -1 -2
BITMAP
20
00
20
20
20
20
20
20
C0
ENDCHAR
ENDFONT
