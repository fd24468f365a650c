# Reviews

## 2027-01-07, of 7836d3d

Tried through the Rust library and the caller: ordinary and odd spellings, mantras, wrapped lines, markers and brackets, and each script fed to the wrong direction. Three million random pages in each script, and 30,000 sets of tables with 150 words each, broke none of rules 1 and 7 to 11 in NOTES.md. No page of 800,000 repeats of one pattern took a second, of the 29 that were tried. A table of 250,000 words, and eight threads at once, gave no trouble.

### Bugs
None of these loses text or breaks the round trip. The last two are in the caller, and not the library.

1. **An emphasis mark at a syllable's end adds vowels to its Wylie.**
   - Input: `to_wylie` on སངས༵་རྒྱས༵་ཆོས༷, with the classical tables, with or without Sanskrit.
   - Right: `sangs~X rgyas~X chosX`, flagged. These marks only underline a word, as where a commentary quotes its root text. That Wylie gives the same code points, and NOTES.md says that the last letters of an unlisted ending get no `a` if each is an ending by itself.
   - Seen: `sangasa~X rgyasa~X chosaX`. Each has a note, but it names an ending that isn't in the word, such as "ngasa~X".
2. **A file of tables whose lines end in a carriage return alone is misread, with no warning.**
   - Input: `catalog to-tibetan` on the page `dmar kadm`, with the tables `endings nd␍stacks dm␍`.
   - Right: དྨར་ཀདམ with a note on `kadm`, as with line feeds, since NOTES.md counts a carriage return as a line break. Refusing the file would do too.
   - Seen: དམར་ཀདམ, no note, and exit code 0. So the listed stack is ignored, and the unlisted ending `dm` passes.
3. **The caller panics on a file name that isn't UTF-8.**
   - Input: `catalog to-tibetan $'caf\xe9.txt'`, where that file holds a good page.
   - Right: the converted page, or a `catalog:` message and exit code 1, as for any file that it can't read.
   - Seen: a Rust panic, no output, and exit code 101.

### For the owner to decide
Each of these follows README.md or NOTES.md, and could still hurt a user.

- **A tsheg can still be lost with no note.** There's none after རྒྱས in `rgyas⏎⏎[1b]chos` (a blank line before a new folio, or double spacing), in `rgyas⇥⏎chos`, or where a form feed alone parts two words. `le'u 12⏎pa` loses the one that `le'u 12 pa` has after its number.
- **`@12bkra shis` gives `@12bཀྲ་ཤིས`, with no note.** A marker typed with no side takes the word's prefix for one.
- **Scripture between a forgotten `]` and a stray one stays in Wylie, with no note,** if both are on one line, as in `ka [sic sangs rgyas] chos`.
- **With Sanskrit tables, a capital typed out of habit makes a wrong letter and no note.** `De nas bcom ldan 'das/ Nam mkha' Shes rab` starts with ཌེ, and has just one passage. The Tibetan abbreviations སེཾས and ཐཾད become a passage too, as `seMsa` and `thaMda`.
- **On a page whose lines end in a carriage return alone, every note is on line 1,** though those line breaks count for tshegs.
- **Tibetan with no tsheg at its line ends becomes one long line of Wylie,** with no note. That's the first open question in NOTES.md.
- **A word that's listed whole can still be flagged in Tibetan script.** With `kA+i` listed, ཀཱི is flagged as `kI`. With `dagasa` listed, དགས is flagged as `dags`.
