# Reviews

## 2027-01-07, of 7836d3d

Tried through the Rust library and the caller: ordinary and odd spellings, mantras, wrapped lines, markers and brackets, and each script fed to the wrong direction. Three million random pages in each script, and 30,000 sets of tables with 150 words each, broke none of rules 1 and 7 to 11 in NOTES.md. No page of 800,000 repeats of one pattern took a second, of the 29 that were tried. A table of 250,000 words, and eight threads at once, gave no trouble.

### Bugs
None of these loses text or breaks the round trip. The last two are in the caller, and not the library.

1. **An emphasis mark at a syllable's end adds vowels to its Wylie.**
   - Input: `to_wylie` on སངས༵་རྒྱས༵་ཆོས༷, with the classical tables, with or without Sanskrit.
   - Right: `sangs~X rgyas~X chosX`, flagged. These marks only underline a word, as where a commentary quotes its root text. That Wylie gives the same code points, and NOTES.md says that the last letters of an unlisted ending get no `a` if each is an ending by itself.
   - Seen: `sangasa~X rgyasa~X chosaX`. Each has a note, but it names an ending that isn't in the word, such as "ngasa~X".
2. **A file of tables whose lines end in a carriage return alone is misread, with no warning.**
   - Input: `catalog to-tibetan` on the page `dmar kadm`, with the tables `endings nd␍stacks dm␍`.
   - Right: དྨར་ཀདམ with a note on `kadm`, as with line feeds, since NOTES.md counts a carriage return as a line break. Refusing the file would do too.
   - Seen: དམར་ཀདམ, no note, and exit code 0. So the listed stack is ignored, and the unlisted ending `dm` passes.
3. **The caller panics on a file name that isn't UTF-8.**
   - Input: `catalog to-tibetan $'caf\xe9.txt'`, where that file holds a good page.
   - Right: the converted page, or a `catalog:` message and exit code 1, as for any file that it can't read.
   - Seen: a Rust panic, no output, and exit code 101.

### For the owner to decide
Each of these follows README.md or NOTES.md, and could still hurt a user.

- **A tsheg can still be lost with no note.** There's none after རྒྱས in `rgyas⏎⏎[1b]chos` (a blank line before a new folio, or double spacing), in `rgyas⇥⏎chos`, or where a form feed alone parts two words. `le'u 12⏎pa` loses the one that `le'u 12 pa` has after its number.
- **`@12bkra shis` gives `@12bཀྲ་ཤིས`, with no note.** A marker typed with no side takes the word's prefix for one.
- **Scripture between a forgotten `]` and a stray one stays in Wylie, with no note,** if both are on one line, as in `ka [sic sangs rgyas] chos`.
- **With Sanskrit tables, a capital typed out of habit makes a wrong letter and no note.** `De nas bcom ldan 'das/ Nam mkha' Shes rab` starts with ཌེ, and has just one passage. The Tibetan abbreviations སེཾས and ཐཾད become a passage too, as `seMsa` and `thaMda`.
- **On a page whose lines end in a carriage return alone, every note is on line 1,** though those line breaks count for tshegs.
- **Tibetan with no tsheg at its line ends becomes one long line of Wylie,** with no note. That's the first open question in NOTES.md.
- **A word that's listed whole can still be flagged in Tibetan script.** With `kA+i` listed, ཀཱི is flagged as `kI`. With `dagasa` listed, དགས is flagged as `dags`.

## 2027-01-07, of 49d4163

A second look at the same code, so the three bugs above still stand. This one checked answers against models written from NOTES.md, and tried the library as a long-running host would.

- **Spelling.** Tried all 33,350 syllables that the classical parts make, both ways and through `parts`, with and without Sanskrit. Also every row of up to four of the thirty letters, every Wylie word of up to four letters, plain vowels or separators, and the permitted syllables of 1,500 random tables. None had a wrong root, or a missing or idle note. The code points match Unicode's names.
- **Pages.** Compared the text, notes, markers and passages of 400,000 random Wylie pages with a model. They differed only on pages with an escaped Latin letter, which is the bug below.
- **The host.** Memory stayed flat over 60,000 pages, 18,000 converters and 39,000 short threads. There was no trouble with 500 threads at once, a 32 KB stack, or empty or bad tables. A 260 MB page took 18 s and 1.5 GB.
- **The caller.** Tried README.md's commands, a file cut short, UTF-16, a folder, a full disk for its output, and piping it into itself.

### Bugs
There's one, and it's small. It doesn't break the round trip from Tibetan script.

1. **A space after an escaped character that isn't Tibetan becomes a tsheg, with no note.**
   - Input: `to_tibetan` on `\D\e\r\g\e \e\d\.`, with the classical tables.
   - Right: `Derge ed.`, since NOTES.md says that a space is a tsheg after a syllable or a digit, and "anywhere else it's a real space".
   - Seen: `Derge་ed.`, and no note. With a line break in place of the space there's no tsheg, so wrapping that line changes the text. Likewise `\"sangs rgyas\" zhes` gives `"སངས་རྒྱས"་ཞེས`, with an idle note that no tsheg comes before `sangs`.
   - A test in src/from_wylie.tests expects that tsheg, so it may be NOTES.md that's wrong.

### For the owner to decide
Each of these follows README.md or NOTES.md, and could still hurt a user.

- **Approving a word as it was typed can hide a wrong conversion.** `padma` and `badzra` give པདམ and བཛར, and not པདྨ and བཛྲ. Their only notes say that an ending isn't listed, and nothing hints at the missing plus. Once they're listed whole, they pass with no note.
- **No tsheg follows a closing round bracket, and there's no note.** `(sangs rgyas) chos` gives `༼སངས་རྒྱས༽ ཆོས`, where EWTS has a tsheg. The same goes for `>` and `=`.
- **A mistyped page marker is taken for an editor's note, with no warning.** After `[12b3]`, `[13 a]` or `[13b.]`, the notes still name the folio before. And a year or a footnote, such as `[1984]` or `[3]`, is named as the folio.
- **A single quotation mark can become a letter, with no note.** `‘ga’` gives འགའ, which is another word.
- **The sample tables make the common word གནད doubtful.** They list the old ending `nd`, so each `gnad` is flagged, and `to_wylie` writes `gand`. So too for `mnad`. A catalog that lists `nd` should list both words whole.
- **`'am` and `'ang` lose their vowel after a Sanskrit word.** པདྨའམ and ཤཱཀྱའང give `pad+ma'm` and `shAkya'ng`. They're flagged even with the standard Sanskrit tables, which list `'i` and `'o` but not these two.
- **An editor's note is flagged whenever the typist's editor wraps inside it,** as in `[margin⏎torn]`. These false alarms look just like scripture after a forgotten `]`.
