# wylie

A library for Rust programs that converts pages between Wylie and Tibetan script. It works out each syllable's prefix, stack, vowel and endings, and returns the converted text with notes for a proofreader. An unusual spelling is converted as it stands and flagged. What can't be converted is copied and flagged. Given Sanskrit tables, it reports each mantra as one passage, and not by a note on each word.

## Build it and try it

    stet release wylie.stet --lib rust -o dist/rust
    cd hosts/rust
    cargo run -q -- to-tibetan samples/page.txt

hosts/rust is a small caller. It writes the page to standard output, and the notes to standard error:

    [1a] ༄༅། །སངས་རྒྱས་ཀུནད་ལ་ཕྱག་འཚལ་ལོ། [margin torn]
    [1b] གཡག་དང་གྱང་གི་པདྨ་བཀར་shiq།
    samples/page.txt:1:23: [1a] kund: the tables don't list the ending "nd"
    samples/page.txt:2:26: [1b] pad+ma: the tables don't list the ending "d+ma"
    samples/page.txt:2:38: [1b] shiq: not converted, since Wylie has no "q" (U+0071)

`to-wylie` converts the other way. A last argument such as `samples/tables.txt` adds rows to the classical tables. Its syllables go before the classical ones, so it can settle their readings the other way. `cargo test` runs the caller's tests.

## Call it

Add `stet_wylie = { path = "dist/rust" }` to your dependencies. `cargo doc` describes every type.

```rust
use stet_wylie::{classical_tables, Transliterator};

fn main() -> Result<(), Box<dyn std::error::Error>> {
    let mut tables = classical_tables()?; // Or build a `Tables` of your own.
    tables.syllables.push("pad+ma".into());
    let converter = Transliterator::new(&tables)?;

    let page = "[1a]g.yag pad+ma gkar/";
    let tibetan = converter.to_tibetan(page)?;
    assert_eq!(tibetan.text, "[1a]གཡག་པདྨ་གཀར།");
    for note in &tibetan.notes {
        let spelling = &page[note.source.start..note.source.end];
        println!("line {}: {spelling}: {}", note.line, note.concern); // Only gkar is flagged.
    }

    assert_eq!(converter.to_wylie(&tibetan.text)?.text, page);
    assert_eq!(converter.parts("bsgrubs")?.unwrap().root, "g");
    Ok(())
}
```

Make one `Transliterator`, and use it for every page, from any thread. It converts one to three million syllables a second.

| Table | What it lists |
|-|-|
| `stacks` | Stacks such as `rgy`. **These also decide how Wylie is read,** so listing `dm` would stack `dmar`. To permit a stack only where it's typed with a plus, list `d+m`. |
| `prefixes` | Each prefix, and the letters and stacks that it may come before |
| `vowels` | Vowels with any marks, such as `i` or `oM` |
| `endings` | All that may follow the vowel, such as `g`, `gs` or `'i` |
| `syllables` | Whole syllables that are never flagged. They also settle two readings, such as `dags` and `dgas` for དགས, which the classical tables leave open. The first that's listed is written. But a reading whose parts raise no doubt, such as `nam`, wins over one that passes only by being listed, such as `nama`. |

## Sanskrit

`tables.sanskrit` lists Sanskrit `stacks` (single letters too), `vowels` with any marks, and `endings`. They never decide which letters are stacked. In the classical tables they're empty, so nothing is Sanskrit. Fill in your own, or start from the standard ones:

```rust
tables.sanskrit = stet_wylie::standard_sanskrit_tables()?;
```

A syllable that would be flagged is Sanskrit if it's made of those parts, with no prefix, and at least one of them isn't Tibetan. NOTES.md has the exact rules. It loses the notes on its spelling, and keeps any others. `kapa` and `karma` may be Tibetan with a lost tsheg, so they stay flagged until they're listed whole. From Tibetan script, the Sanskrit reading is written, so ཕཊ is `phaT` and not `phaTa`.

A conversion's `passages` are its stretches of Sanskrit, in page order, each located as a note is. Two Sanskrit syllables are in one passage if at most five other words, and no page marker, come between them.

**A slip that makes good Sanskrit, such as `pA` for `pa`, shows as a passage, with no note,** or is part of a passage nearby. So read the passages too. More slips pass that way in Tibetan script, which doesn't write the vowel a: `bkA` is flagged, but བཀཱ is read as `bakA`.

The caller's `--sanskrit` option uses the standard tables. With or without it, rows that start with `sanskrit_stacks`, `sanskrit_vowels` or `sanskrit_endings` add entries. The passages come after the notes:

    cargo run -q -- to-tibetan --sanskrit samples/ritual.txt > /dev/null
    samples/ritual.txt:2:16: [1a] padma'i: the tables don't list the ending "dma'i"
    samples/ritual.txt:1:17: [1a] oM ma Ni pad+me hU~M: a Sanskrit passage
    samples/ritual.txt:2:38: [1b] phaT: a Sanskrit passage

## The Wylie that it reads and writes

It's Extended Wylie (EWTS). NOTES.md has the finer rules.

- The letters before a vowel make the tallest stack that the tables list. A dot keeps letters apart (`g.yag`), and a plus stacks them (`pad+ma`).
- Sanskrit has `T Th D N Sh R +W +Y`, the vowels `A I U ai au -i -I`, and the marks ``M ~M ~M` H ? & ^ X ~X``.
- The marks `X` and `~X` only underline, so `to_wylie` finds a syllable's root and vowels without them, unless the tables accept it with them or one comes before its stack's vowel sign. So སངས༵ is `sangs~X`, and is flagged.
- A space after a syllable is a tsheg, and `_` is a real space. The punctuation is `/ ; | ! : = * @ # $ % < > ( )`. `\u0F12` gives any code point, and `\k` is a Latin k.
- Closing brackets after a syllable don't cost it its tsheg, at a space or at a line's end. So `(sangs rgyas) chos` is ༼སངས་རྒྱས༽་ཆོས.
- A line that ends in a syllable gets a tsheg, since editors drop the space where they wrap. None is added before a blank line, at the page's end, or after the copied line of an unclosed `[`. **So a heading or a line of verse with no closing punctuation gets a tsheg too, unless a blank line follows it.**
- Where a Tibetan line ends in a syllable and would come back with such a tsheg, `to_wylie` escapes the line break. So ཀ and ག on two lines are `ka\u000Aga`, on one.
- Page markers (`[12a]`, `[12b.3]`, `@012A`) and editors' notes (anything else in square brackets) are copied. A note may have several lines, and other notes inside it.
- An editor's note that holds a line break or a page marker is flagged, since it may be scripture between a forgotten `]` and a stray one. **Such a slip within one line, with no marker between, passes.**
- An editor's note that starts with a digit, after any spaces, and holds at most one Latin letter is flagged, since it may be a mistyped page marker such as `[12b3]`. It isn't a marker, so later notes still name the one before it. **Other slips, such as `[l2b]` or `[12ab]`, pass. And a year or a footnote, such as `[1984]` or `[3]`, is still taken for a folio.**

## What's proved, and what's tested

**Proved,** for any page and any tables, unless memory runs out:
- **The round trip of a syllable.** Each one that `to_wylie` accepts gives Wylie that the same tables convert back to the same code points. Each one that `to_tibetan` accepts gives Tibetan that's accepted on the way back, though its Wylie may then differ from what was typed.
- **Nothing is skipped or moved.** A page is made of whole words, single marks, escapes, foreign text, page markers and editors' notes. The output is what each became, in the same order, and nothing else. So each marker or note that's found stays between the same syllables, byte for byte. No square bracket is taken for scripture.
- **A line that ends in a word gets a tsheg, unless the next line is blank or the page ends.** The brackets `)` and `>`, markers and editors' notes may follow the word, but a line that ends in the text of an unclosed `[` gets none. The tsheg has no note, and is outside the word. `to_wylie` escapes such a line break after a Tibetan word.
- **No spelling is corrected.** A converted syllable has the same letters and signs in both scripts, in the same order. The only differences are that Tibetan doesn't write the vowel a, and puts a vowel with no consonant on ཨ.
- **What can't be converted stays.** A word that isn't accepted is copied, with a note, and every other word is converted. Anything else that a note calls not converted is copied too.
- **A spelling that the Tibetan tables don't permit is flagged, unless it's Sanskrit.** They permit only what the caller lists, and the thirty letters. A needless final `'`, as in `pa'`, is flagged too, unless the syllable is listed whole or is Sanskrit.
- **No spelling is flagged without cause.** One that's listed whole is never flagged, and a part that a note calls unlisted really is. A permitted spelling is flagged only for a needless `'`, a prefix with no ending, or a second permitted reading.
- **A syllable passes as Sanskrit only if it's made of the Sanskrit tables' parts,** and one of them isn't Tibetan. No ending directly follows a mark such as `M`, and a vowel lacks a consonant only at the start or after a mark. The syllable then has no note on its spelling, but keeps any on a missing tsheg.
- **Each syllable that passes as Sanskrit lies in exactly one passage.** Passages start and end with such syllables, and are located as notes are. Two such syllables share a passage if at most five other words, and no page marker, come between them.
- **A note points at its syllable,** or whatever else it's about, both on the page and in the output. It names the last page marker that was found before it. Its line and column are right, counting line breaks and code points. A line break is a line feed, a carriage return, or a carriage return and then a line feed.
- **The parts of a syllable hold all its letters and signs, in order,** with the root in the first stack that has a vowel. `parts` returns none only if no stack has one. Don't join the parts to get its Wylie, since `g.yag` would become `gyag`.
- **No call of a `Transliterator` panics or runs forever.**

The rules on spelling and Sanskrit have two limits. A letter that's typed as an escape isn't judged. And from Tibetan script, they're proved only of the reading that `to_wylie` writes. Choosing that reading is only tested, and a word that's listed whole can be flagged if another reading is chosen: with `kA+i` listed, ཀཱི is still flagged as `kI`.

The claims are in wylie.stet, and those about a whole page are defined in src/ledger.stet. The round trip's are in src/syllable.stet, a wrapped line's are in src/wraps.stet, the form of a Sanskrit word is in src/sanskrit.stet, and the one on ཨ is in src/reading.stet. None rests on a check at run time.

**Only tested,** since the proofs stop there:
- The round trip of a whole page, with its punctuation, spaces and escapes. Of what `to_wylie` writes for punctuation, digits, spaces, foreign text and a line break that it needn't escape, all that's proved is that it isn't empty. The tests try every two characters, every short page, and random pages and tables.
- The alphabet, which the claims share with the code: the code point of each letter, mark and escape, and which characters end a word. Also which Wylie is accepted, and which of its letters are stacked.
- Where a page marker or an editor's note starts and ends, which of the two it is, and whether a note holds a line break or a marker, or looks like a marker. Also spotting an unmatched bracket, a stray backslash or a marker with no side.
- That a syllable or a digit with no tsheg before it is flagged where NOTES.md says.
- That a line which ends in an escaped letter gets a tsheg, and one that ends in other punctuation, a digit or a space gets none. Also that wrapping between two syllables changes nothing else in the Tibetan, and that the added tshegs change no note or passage.
- That a page has the same notes and passages, whichever kind of line break it's saved with.
- That good tables are accepted, and bad ones refused.
- Which root is chosen for Tibetan script, which other stacks get an a, that emphasis marks change neither, and that no needless dot is written between letters.
- Which listed word is written, and that approving one more at the end of the list changes no syllable that had no note and wasn't Sanskrit.
- That every word of a page that meets the rules is taken for Sanskrit, and none that would have passed anyway. Also which Sanskrit reading is written, and that what's Sanskrit in Wylie isn't flagged on the way back.
- That Sanskrit tables change nothing else: the Tibetan script, the other notes, and the Wylie of other syllables.
- That a prefix with no ending and a second possible root are flagged unless the syllable is listed whole or is Sanskrit, that a syllable has a note for every unlisted part, and what the notes say.
- Which letter of a stack `parts` calls the root.

The classical tables were written from the standard rules of spelling, and the Sanskrit ones from its alphabet and usual conjuncts. Neither has been compared with a corpus or another converter.
