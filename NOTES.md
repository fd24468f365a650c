# Notes

## Rules that must always hold
1. Any page of Tibetan script, and so every accepted syllable, converts to Wylie and back to the same code points, whatever the tables say.
2. No spelling is ever corrected. The letters that were typed are the letters that come out, in the same order.
3. A spelling that the Tibetan tables don't permit is flagged, and one that they permit isn't, unless its Tibetan letters could be read with another root, or it ends in a needless `'`. But a Sanskrit syllable has no note on its spelling.
4. Page markers and editors' notes, flagged or not, come out unchanged, between the same syllables.
5. Nothing that can't be converted is dropped. It stays in the text, with a note.
6. A note points at the very syllable that it's about.
7. Approving one more word, at the end of the list, never changes the Wylie written for a syllable that had no note and wasn't Sanskrit.
8. Sanskrit tables hide nothing. Whatever has a note without them keeps it, or is a Sanskrit syllable and lies in exactly one passage. They add no note.
9. Sanskrit tables never change the Tibetan script that's written, nor the Wylie of a syllable that isn't Sanskrit.
10. A syllable that's Sanskrit in Wylie is never flagged for its spelling on the way back.
11. Wrapping a line of Wylie at the space between two syllables changes nothing in the Tibetan but the line break itself.
12. The tshegs that are added at line breaks add no note or passage and remove none, and each keeps its line and column.
13. A page's notes and passages have the same lines and columns, whichever kind of line break it's saved with.

## Other rules
- The typists' Wylie is Extended Wylie (EWTS), which includes the plain kind.
- A page marker has one of the forms `[12a]`, `[12b.3]`, `[12]` and `@012A`.
- Nothing has to part `@012A` from the next word. So `@12bkra` is `@12b` and `kra`, with no note.
- Editors' notes are in square brackets only, since EWTS uses round and angle brackets for Tibetan punctuation.
- A space in Wylie is a tsheg after a syllable, its closing brackets or a digit, even with a marker or a note between. After other punctuation or white space, or at the page's start, it's a real space, so `/ /` has no tsheg. EWTS would make it one.
- A space after an escaped foreign character, as in `\e \d`, is a tsheg. A real space there is typed `_`. `\)` and `\>` are foreign characters too, so a line that ends in one gets no tsheg.
- One or more of `)` and `>` after a syllable, even typed as `\u0F3D` and `\u0F3B`, change no tsheg: a space or a line's end after them gets one just as it would without them, and it comes back as a space. Markers and notes may come before, among or after them. After anything else they're ordinary punctuation, as they always are for notes, so `(cha)ja` has none.
- `//` is two shads. EWTS makes it the one character ༎, which is `\u0F0E` here.
- Line breaks, tabs, form feeds and a byte order mark are copied. A line break is a line feed, a carriage return, or a carriage return and then a line feed.
- In Wylie, a line that ends in a syllable gets a tsheg before its line break. The syllable may be flagged, Sanskrit, not converted or an escaped letter. Markers, editors' notes and unmatched brackets may come between, and the tsheg goes after them. But a line that ends in the text of an unclosed `[`, as in `ka[sic⏎ga`, gets none.
- No tsheg is added if the next line is empty or holds only spaces and tabs, or if the page ends there. A line with just a marker, a `_` or a form feed isn't blank.
- An added tsheg has no note, and is outside the syllable that a note or a passage ends with. Spaces that start the next line are real spaces.
- From Tibetan script, a line break is escaped, with no note, just where its Wylie would gain a tsheg. So ཀ⏎ག is written `ka\u000Aga`. Of a carriage return and a line feed, only the first is. A tsheg at a line's end is still written as a space.
- A curled apostrophe is read as `'`, on a page and in the tables. Capitals are never folded, so `bKra` isn't converted.
- EWTS's `f` and `v` aren't read. Type `pha^` and `ba^`.
- An escape gives its character and isn't judged by the tables, even if it's a Tibetan letter.
- A Wylie syllable with a stray character or a misplaced separator is copied whole.
- A mark goes after its vowel, as in `phi^`, so `ph^i` is copied and flagged. A vowel may directly follow only a virama (`k?a`) or a vowel's single mark (`oMAH`). After any other mark it needs a dot or a plus.
- Tibetan is never normalized. A syllable with a one-piece form (U+0F00, U+0F57, U+0F75 and the like), a stack that has ཨ in it, or a sign with no letter, isn't accepted. It stays in Tibetan script, with a note.
- Wylie to Tibetan and back gives the usual spelling, and not always the one that was typed: `r+ga` comes back as `rga`, and a real space as `_`.
- Where Tibetan letters have two permitted readings and the tables list neither, the first letter is the root, and the syllable is flagged.
- A reading that the tables settle isn't flagged. The classical tables settle every pair but `dags` and `dgas`, which a catalog can settle either way.
- Where the tables permit only one of the first two stacks as the root, that one is the root.
- A reading whose parts raise no doubt wins over one that passes only by being listed whole, whatever the list's order, and neither is flagged on account of the other. With `nama` listed, both `nam` and `nama` pass, and ནམ is `nam`.
- Of two readings whose parts raise no doubt, the first that's listed whole is written. Where there's no such reading, the first word that's listed with those letters is.
- Only another root makes a second reading. Of two listed endings with the same Tibetan letters, such as `m` and `ma`, just the first is tried, and listing a word whole doesn't choose between them.
- Tibetan script is judged by the Wylie that's written for it, so the Tibetan tables should list `I` and not only `A+i`.
- In Tibetan script, a prefix letter is taken for one where the tables permit it, or where a permitted stack and ending follow, as in `gkar`. Otherwise it's the root, as in `mati`.
- A prefix with one plain letter and no ending, such as `dga`, is flagged whatever the tables of prefixes and endings say.
- An ending that's just `'` is needed only after a prefix and one plain letter with the vowel a and no mark, as in `dga'`. Anywhere else, as in `pa'`, the syllable is converted and flagged, unless it's listed whole.
- A Sanskrit word is judged as one syllable, so all that follows its first vowel is its ending.
- In Tibetan script, the last letters of an unlisted ending get no `a` if each is an ending by itself. So ཀུནད is `kund`, and ཀམལ is `kaml` until `kamala` is listed.
- The emphasis marks U+0F35 and U+0F37 only underline. Where the tables accept no reading of a syllable with them, it gets the root and vowels that the Tibetan tables give it without them, so ཕཊ༷ is `phaTaX` even where ཕཊ is Sanskrit. Each mark is written where it stands, after any `a` of its stack, and the syllable is flagged.
- A reading with those marks is accepted if it's Sanskrit or the Tibetan tables permit it, even if it's flagged for a second root or a needless `'`.
- If one of those marks comes anywhere before a vowel sign of its stack, all of that syllable's are read as other marks are. If one is inside a stack, the syllable isn't converted.
- A syllable that directly follows a digit, or that a marker or a note cuts in two, is flagged. The halves are converted separately.
- A digit that directly follows a syllable is converted and flagged, even with a marker, a note or an unmatched bracket between, and even if it's typed as an escape (`\u0F21`). The note points at that one digit.
- An editor's note that holds a line break (a line feed or a carriage return), or a page marker at any depth, is copied and flagged once, as a whole.
- Any other editor's note is flagged as looking like a page marker if it starts with a digit (0 to 9), after any spaces, and holds at most one letter (A to Z, in either case), at any depth. It's copied, and isn't a marker. One inside another editor's note, or in the text of an unclosed `[`, has no note of its own.
- A `[` that's never closed is copied with its line, up to the first page marker or else the line's end. That marker counts, and conversion goes on after it. A stray `]` is copied. Both are flagged. A backslash doesn't escape a bracket.
- If the line of an unclosed `[` ends inside an editor's note, as in `[sic ka [two⏎lines]`, the copy stops before that note, which is flagged by itself.
- A page marker inside an editor's note isn't taken for one, even after an unclosed `[`. Later notes name the marker before it.
- `@12`, with no side, is copied and flagged.
- Text in another script on a Tibetan page is flagged, and escaped in the Wylie so that it comes back unchanged.
- Every line break starts a new line for notes and passages, and a new row in the caller's file of tables. An escaped one, such as `\u000A`, starts no line.
- The caller reads a file whose name isn't UTF-8 like any other, and shows the name's bad bytes as U+FFFD.
- A bad entry in the tables is refused, and nothing is converted.
- A syllable is Sanskrit if all of these hold. It then loses the notes on its spelling, and keeps any others.
  1. Without the Sanskrit tables, its spelling would be flagged.
  2. It's one or more Sanskrit stacks, each with a Sanskrit vowel, and then at most one Sanskrit ending. It has no prefix.
  3. No ending directly follows a mark, and a vowel lacks a consonant only at the start or directly after a mark. That goes for a vowel in an ending too.
  4. The Tibetan tables don't permit one of those stacks or vowels, or that ending.
- Every sign that isn't a vowel is a mark. If a word can be cut into Sanskrit parts in several ways, one that meets those rules is enough.
- Tibetan letters that would be flagged are Sanskrit if any reading of them meets the last three of those rules. The one with the longest ending is written.
- An ending's length is measured in Tibetan script, so `T` and `Ta` tie. Then the first that's listed and makes the syllable Sanskrit is written.
- The standard Sanskrit tables list `ng` only in conjuncts, such as `ng+g`. So ཌང, སཱངས and `ngaM` are flagged.
- A Sanskrit vowel or ending is written as it's listed, even `A+i`. Of two vowels with the same code points, the first that the Tibetan tables don't permit is written, or else the first.
- A passage starts and ends with a Sanskrit syllable. Two are joined if at most five other words, and no page marker, come between them.
- A word that can't be converted counts toward those five, and so does each half of one that an editor's note cuts. Nothing but a word counts, and nothing but a page marker ends a passage early: not an escaped letter, foreign text, `@12`, or what's copied with an unmatched bracket.
