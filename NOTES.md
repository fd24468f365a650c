# Notes

## Rules that must always hold

### The text
1. Any page of Tibetan script, and so every accepted syllable, converts to Wylie and back to the same code points, whatever the tables say.
2. No spelling is ever corrected. The letters that were typed are the letters that come out, in the same order.
3. Page markers and editors' notes, flagged or not, come out unchanged, between the same syllables.
4. Nothing that can't be converted is dropped. It stays in the text, with a note.

### Spelling and notes
5. A spelling that the Tibetan tables don't permit is flagged, and one that they permit isn't, unless its Tibetan letters could be read with another root, or it ends in a needless `'`. But a Sanskrit syllable has no note on its spelling.
6. A note points at the very syllable that it's about.
7. Approving one more word, at the end of the list, never changes the Wylie written for a syllable that had no note and wasn't Sanskrit.

### Sanskrit
8. Sanskrit tables hide nothing. Whatever has a note without them keeps it, or is a Sanskrit syllable and lies in exactly one passage. They add no note.
9. Sanskrit tables never change the Tibetan script that's written, nor the Wylie of a syllable that isn't Sanskrit.
10. A syllable that's Sanskrit in Wylie is never flagged for its spelling on the way back.

### Lines
11. Wrapping a line of Wylie at the space between two syllables changes nothing in the Tibetan but the line break itself.
12. The tshegs that are added at line breaks add no note or passage and remove none, and each keeps its line and column.
13. A page's notes and passages have the same lines and columns, whichever kind of line break it's saved with.

## Other rules

### Characters
- A curled apostrophe is read as `'` in the tables, as it is on a page. Capitals are never folded, so `bKra` isn't converted.
- Unlike in EWTS, `f` and `v` aren't read, so type `pha^` and `ba^`. And `//` is two shads, so ༎ is typed `\u0F0E`.
- An escape gives its character and isn't judged by the tables, even if it's a Tibetan letter.
- A Wylie syllable with a stray character, or a misplaced separator or mark, is copied whole. A mark goes after its vowel, as in `phi^` and not `ph^i`. A vowel may directly follow only a virama (`k?a`) or a vowel's single mark (`oMAH`). After any other mark it needs a dot or a plus.
- Tibetan is never normalized. A syllable with a one-piece form (U+0F00, U+0F57, U+0F75 and the like), a stack that has ཨ or a mark inside it, or a sign with no letter, isn't accepted. It stays in Tibetan script, with a note.
- Text in another script on a Tibetan page is flagged, and escaped in the Wylie.
- Wylie to Tibetan and back gives the usual spelling, and not always the one that was typed: `r+ga` comes back as `rga`, and a real space as `_`.

### Lines and columns
- Line breaks, tabs, form feeds and a byte order mark are copied.
- A line break is a line feed, a carriage return, or a carriage return and then a line feed. Each starts a new line for notes and passages, and an escaped one, such as `\u000A`, doesn't. A column is a code point.

### Tshegs
A closer is ༽ or ༻, typed as `)`, `>`, `\u0F3D` or `\u0F3B`. `\)` and `\>` are foreign characters, like `\e`. A syllable here may be flagged, Sanskrit, not converted or an escaped letter.

| In Wylie, after | A space is | A line's end gets | A syllable is | A digit is |
|-|-|-|-|-|
| a syllable | a tsheg | a tsheg | flagged | flagged |
| a syllable and one or more closers | a tsheg | a tsheg | not flagged | not flagged |
| a digit or a foreign character | a tsheg | none | flagged | not flagged |
| any other closer or punctuation, white space or the page's start | a real space, unlike in EWTS | none | not flagged | not flagged |

- Page markers, editors' notes and unmatched brackets may come anywhere between, and change none of this. The tsheg goes after them, and a syllable that one cuts in two is converted as two. But a line that ends in the text of an unclosed `[`, as in `ka[sic⏎ga`, gets no tsheg.
- The last two columns hold in Tibetan script too, and for a digit that's typed as an escape. The note points at just that syllable or digit, and doesn't stop it from being converted.
- A line's end gets no tsheg if the page ends there, or the next line is empty or holds only spaces and tabs. A line with just a marker, a `_` or a form feed isn't blank.
- The tsheg at a line's end goes before the line break. It's outside the syllable that a note or a passage ends with.
- From Tibetan script, a tsheg is written as a space wherever a space would be one, even at a line's end. A line break is escaped, with no note, just where its Wylie would gain a tsheg. Of a carriage return and a line feed, only the first is.

### Page markers and editors' notes
- Editors' notes are in square brackets only, since round and angle brackets are Tibetan punctuation. A backslash doesn't escape a square bracket.
- An editor's note may have several lines, and other notes inside it. It's flagged once, as a whole, if it holds a line break or a page marker at any depth. Otherwise it's flagged as looking like a marker if it starts with a digit (0 to 9), after any spaces, and holds at most one letter (A to Z, in either case) at any depth.
- Neither such a note nor a marker inside an editor's note counts as a page marker, even after an unclosed `[`. Later notes name the marker before it.
- A stray `]`, an unclosed `[` and an `@12` with no side are each copied and flagged.
- An unclosed `[` is copied with its line, up to the first page marker or else the line's end. That marker counts, and conversion goes on after it. An editor's note in the copied text has no note of its own. But if the line ends inside one, as in `[sic ka [two⏎lines]`, the copy stops before it, and it's flagged by itself.

### Doubtful spellings
- A word is judged as one syllable, even if it's from Sanskrit, so all that follows its first vowel is its ending.
- A prefix and one plain letter, with the vowel a and no mark, need an ending, as in `dga'`. So `dga` is flagged, whatever the tables of prefixes and endings say. Anywhere else, an ending that's just `'` is needless, and is flagged, as in `pa'`. Listing the syllable whole approves either.
- Of two permitted readings, one that the tables settle isn't flagged. The classical tables settle every pair but `dags` and `dgas`.
- Tibetan script is judged by the Wylie that's written for it, so the Tibetan tables should list `I` and not only `A+i`.

### Choosing a reading of Tibetan script
The Tibetan tables give a reading by these rules.
- Where they permit only one of the first two stacks as the root, that one is the root. Where they permit neither, a prefix letter is taken for one if they permit it there, or if a permitted stack and ending follow, as in `gkar`. Otherwise it's the root, as in `mati`.
- Of two readings whose parts raise no doubt, the first that's listed whole is written. If neither is listed, the first letter is the root, and the syllable is flagged.
- A reading whose parts raise no doubt wins over one that passes only by being listed whole, whatever the list's order, and neither is flagged on account of the other. With `nama` listed, both `nam` and `nama` pass, and ནམ is `nam`. Where every reading's parts raise a doubt, the first word that's listed with those letters is written.
- Only another root makes a second reading. Of two listed endings with the same Tibetan letters, such as `m` and `ma`, just the first is tried, and listing a word whole doesn't choose between them.
- The last letters of an unlisted ending get no `a` if each is an ending by itself. So ཀུནད is `kund`, and ཀམལ is `kaml` until `kamala` is listed.

If that reading would be flagged, the first of these that applies takes its place.
1. A Sanskrit reading, which is any that meets the last three rules for Sanskrit below.
   - The one whose ending is longest in Tibetan script is written, so ཕཊ is `phaT` and not `phaTa`. Of endings that tie, such as `T` and `Ta`, the first that's listed and makes the syllable Sanskrit wins.
   - Its vowels and its ending are written as they're listed, even `A+i`. Of two vowels with the same code points, the first that the Tibetan tables don't permit is written, or else the first.
2. The root and vowels that the Tibetan tables give the syllable without its emphasis marks, U+0F35 and U+0F37.
   - Each mark is written where it stands, after any `a` of its stack, and the syllable is flagged. So སངས༵ is `sangs~X`, and ཕཊ༷ is `phaTaX` even where ཕཊ is Sanskrit.
   - This doesn't apply if the Tibetan tables permit the reading with its marks, even if it's flagged for a second root or a needless `'`. Nor does it if one of the marks comes anywhere before a vowel sign of its stack.

### Sanskrit and passages
- A syllable is Sanskrit if all of these hold, for any one way of cutting it into parts.
  1. Without the Sanskrit tables, its spelling would be flagged.
  2. It's one or more Sanskrit stacks, each with a Sanskrit vowel, and then at most one Sanskrit ending. It has no prefix.
  3. No ending directly follows a mark, which is any sign that isn't a vowel. A vowel lacks a consonant only at the start or directly after a mark, even in an ending.
  4. The Tibetan tables don't permit one of those stacks or vowels, or that ending.
- The standard Sanskrit tables list `ng` only in conjuncts, such as `ng+g`. So ཌང, སཱངས and `ngaM` are flagged.
- A word that can't be converted counts toward the five that may come between a passage's Sanskrit syllables, and so does each half of one that an editor's note cuts. Nothing but a word counts, and nothing but a page marker ends a passage early: not an escaped letter, foreign text, `@12`, or what's copied with an unmatched bracket.

### Tables and the caller
- A bad entry in the tables is refused, and nothing is converted.
- Every kind of line break starts a new row in the caller's file of tables.
- The caller exits with 1 for a file that it can't use, and with 2 for bad arguments. Notes don't make it fail.
- The caller reads a file whose name isn't UTF-8 like any other, and shows the name's bad bytes as U+FFFD.
