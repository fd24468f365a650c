# wylie

This library lets a Rust program convert pages of scripture between Wylie and Tibetan script. Wylie is a way to type Tibetan in Latin letters, so that `sangs rgyas` stands for སངས་རྒྱས.

With each converted page come notes for a proofreader. An unusual spelling is converted as it stands and flagged, which means that it gets a note. It's never corrected, since it may be faithful to the source. What can't be converted is copied and flagged. Page markers and editors' notes keep their places.

## A little about Tibetan

Tibetan is written in syllables. A dot called a **tsheg** (་) comes between them, and Wylie types it as a space. A stroke called a **shad** (།) ends a phrase, and is typed as `/`.

Letters that are written one above another make a **stack**. A syllable's main stack holds its **root** letter and carries its vowel. A **prefix** may come before that stack, and an **ending** after it. So བསྒྲུབས, or `bsgrubs`, has the prefix `b`, the stack `sgr` with the root `g`, the vowel `u` and the ending `bs`.

Each script leaves something out. Wylie doesn't show which letters are stacked, and Tibetan script doesn't write the vowel a, so དགས has the two **readings** `dags` and `dgas`. The library works these out from **tables** of permitted letter combinations. It comes with tables for classical Tibetan, and you can add to them or supply your own.

## Convert a page

hosts/rust has the **caller**, a small program that runs the library on a file. From the top of the project, build the library and convert the sample page:

    stet release wylie.stet --lib rust -o dist/rust
    cd hosts/rust
    cargo run -q -- to-tibetan samples/page.txt

The page has these two lines:

    [1a] @#/_/sangs rgyas kund la phyag 'tshal lo/ [margin torn]
    [1b] g.yag dang gyang gi pad+ma bkar shiq/

The caller writes the Tibetan to standard output, and the notes to standard error:

    [1a] ༄༅། །སངས་རྒྱས་ཀུནད་ལ་ཕྱག་འཚལ་ལོ། [margin torn]
    [1b] གཡག་དང་གྱང་གི་པདྨ་བཀར་shiq།
    samples/page.txt:1:23: [1a] kund: the tables don't list the ending "nd"
    samples/page.txt:2:26: [1b] pad+ma: the tables don't list the ending "d+ma"
    samples/page.txt:2:38: [1b] shiq: not converted, since Wylie has no "q" (U+0071)

`to-wylie` converts the other way. To add rows to the classical tables, name one file of them after the page, such as `samples/tables.txt`. Its syllables go before the classical ones, so it can settle their readings the other way.

## Call it from Rust

Add `stet_wylie = { path = "dist/rust" }` to your dependencies, with the path to the crate that you just built. `cargo doc` describes every type.

```rust
use stet_wylie::{classical_tables, Transliterator};

fn main() -> Result<(), Box<dyn std::error::Error>> {
    let mut tables = classical_tables()?; // Or build a `Tables` of your own.
    tables.syllables.push("pad+ma".into());
    let converter = Transliterator::new(&tables)?;

    let page = "[1a]g.yag pad+ma gkar/";
    let tibetan = converter.to_tibetan(page)?;
    assert_eq!(tibetan.text, "[1a]གཡག་པདྨ་གཀར།");
    for note in &tibetan.notes {
        let spelling = &page[note.source.start..note.source.end];
        println!("line {}: {spelling}: {}", note.line, note.concern); // Only gkar is flagged.
    }

    assert_eq!(converter.to_wylie(&tibetan.text)?.text, page);
    assert_eq!(converter.parts("bsgrubs")?.unwrap().root, "g");
    Ok(())
}
```

Make one `Transliterator`, and use it for every page, from any thread. It converts one to three million syllables a second.

| Table | What it lists |
|-|-|
| `stacks` | Stacks such as `rgy`. These also decide how Wylie is read, so listing `dm` would stack `dmar`. To permit a stack only where it's typed with a plus, list `d+m`. |
| `prefixes` | Each prefix, and the letters and stacks that it may come before. |
| `vowels` | Vowels with any marks, such as `i` or `oM`. |
| `endings` | All that may follow the vowel, such as `g`, `gs` or `'i`. |
| `syllables` | Whole syllables whose spelling you approve. They also settle two readings, such as `dags` and `dgas`, in favor of the first that's listed. |

## The Wylie that it reads and writes

The library uses Extended Wylie (EWTS), which includes the plain kind. NOTES.md has the finer rules.

- The letters before a vowel make the tallest stack that the tables list. A dot keeps letters apart (`g.yag`), and a plus stacks them (`pad+ma`).
- Sanskrit has the letters `T Th D N Sh R +W +Y`, the vowels `A I U ai au -i -I`, and the marks ``M ~M ~M` H ? & ^``. The marks `X` and `~X` underline a syllable for emphasis.
- A space after a syllable is a tsheg, and `_` is a real space. The punctuation is `/ ; | ! : = * @ # $ % < > ( )`.
- A line that ends in a syllable gets a tsheg too, since text editors drop the space where they wrap a line.
- A backslash starts an escape. One such as `\u0F12` gives that code point, and `\k` is a Latin k.
- A page marker has one of the forms `[12]`, `[12a]`, `[12b.3]` and `@012A`. Anything else in square brackets is an editor's note. Both are copied. An editor's note is flagged if it holds a line break or a page marker, or looks like a mistyped marker, such as `[12b3]`.

## Sanskrit

Scriptures quote mantras in Sanskrit, which breaks the rules of Tibetan spelling. Given Sanskrit tables, the library reports each stretch of it as one of the conversion's `passages`, and not by a note on each word.

`tables.sanskrit` lists Sanskrit `stacks` (single letters too), `vowels` with any marks, and `endings`. They never decide which letters are stacked. In the classical tables they're empty, so nothing is Sanskrit. Fill in your own, or start from the standard ones:

```rust
tables.sanskrit = stet_wylie::standard_sanskrit_tables()?;
```

A syllable that would be flagged is Sanskrit if it's made of those parts, with no prefix, and at least one of them isn't Tibetan. It loses the notes on its spelling, and keeps any others. A passage starts and ends with such a syllable. Two of them share a passage if at most five other words, and no page marker, come between them.

The caller's `--sanskrit` option uses the standard tables. With or without it, rows that start with `sanskrit_stacks`, `sanskrit_vowels` or `sanskrit_endings` add entries. The passages come after the notes:

    cargo run -q -- to-tibetan --sanskrit samples/ritual.txt > /dev/null
    samples/ritual.txt:2:16: [1a] padma'i: the tables don't list the ending "dma'i"
    samples/ritual.txt:1:17: [1a] oM ma Ni pad+me hU~M: a Sanskrit passage
    samples/ritual.txt:2:38: [1b] phaT: a Sanskrit passage

## Limits

### Spelling and tables
- The classical tables were written from the standard rules of spelling, and the Sanskrit ones from its alphabet and usual conjuncts. Neither has been compared with a corpus or another converter.
- `padma` with no plus isn't stacked, so it gives པདམ and not པདྨ. Its note only says that the ending isn't listed, and listing `padma` whole hides even that. Type `pad+ma`, and list that.
- A single quotation mark is read as the letter འ, so `‘ga’` gives འགའ, with no note. Type quotation marks as `\u2018` and `\u2019`, though a syllable right after one is flagged for having no tsheg before it.
- Listing the ending `nd`, as samples/tables.txt does, makes `gnad` doubtful, and གནད is then written `gand`. List `gnad` whole too, and `mnad` likewise.
- A word that's listed whole can still be flagged in Tibetan script, if another reading is chosen. With `kA+i` listed, ཀཱི is flagged as `kI`. List the spelling that `to_wylie` writes.
- Joining what `parts` returns doesn't always give the syllable's Wylie, since `g.yag` would become `gyag`.

### Tshegs
- No tsheg is added before a blank line, a tab or a form feed, or after a number that ends a line, and there's no note. Type a space where you want one.
- A heading or a line of verse with no closing punctuation gets a tsheg, as a wrapped line does. A blank line after it prevents that.
- Tibetan with no tsheg at the ends of its lines becomes one long line of Wylie, since the line breaks are escaped so as not to gain one. So ཀ and ག on two lines are `ka\u000Aga`.

### Page markers and editors' notes
- `@12bkra` is read as `@12b` and `kra`, with no note. Give the marker its side, or type `[12]bkra`.
- Some mistyped markers, such as `[l2b]` and `[12ab]`, pass as editors' notes, so later notes name the marker before them.
- A year or a footnote, such as `[1984]` or `[3]`, is taken for a page marker. Add a word, as in `[note 3]`.
- Scripture between a forgotten `]` and a stray one stays unconverted. It has no note if both are on one line, with no page marker between them.

### With Sanskrit tables
- A slip that makes good Sanskrit gives a passage and no note, or joins a passage nearby. That goes for `pA` in place of `pa`, and for a capital typed from habit, as in `De`. So read the passages too. More slips pass this way in Tibetan script, where བཀཱ is read as `bakA`, though `bkA` is flagged.
- `kapa` and `karma` stay flagged, since they may be Tibetan with a lost tsheg. List such words whole.
- The standard tables lack the endings `'am` and `'ang`, so those lose their vowel after a Sanskrit word: པདྨའམ is written `pad+ma'm`, and flagged. Add both to the Sanskrit endings.

## What's proved

These hold for any page and any tables, unless memory runs out.

- **A syllable makes the round trip.** If `to_wylie` accepts it, the same tables convert its Wylie back to the same code points. If `to_tibetan` accepts it, its Tibetan is accepted on the way back.
- **No spelling is corrected.** A converted syllable has the same letters and signs in both scripts, in the same order, except that Tibetan doesn't write the vowel a, and puts a vowel with no consonant on ཨ.
- **Nothing is skipped or moved.** The output is what each part of the page became, in order. Each page marker or editor's note that's found is copied byte for byte, and no square bracket is taken for scripture.
- **What can't be converted stays.** A word that isn't accepted is copied with a note, and every other word is converted.
- **A wrapped line keeps its tsheg.** A line that ends in a word gets one, unless the next line is blank, the page ends, or the word is copied with an unclosed `[`. `to_wylie` escapes such a line break after a Tibetan word.
- **A spelling that the Tibetan tables don't permit is flagged, unless it's Sanskrit.** They permit only what they list, and the thirty Tibetan letters. A needless final `'`, as in `pa'`, is flagged too, unless the syllable is listed whole or is Sanskrit.
- **No spelling is flagged without cause.** One that's listed whole is never flagged, and a part that a note calls unlisted really is. A permitted spelling is flagged only for a needless `'`, a prefix with no ending, or a second permitted reading.
- **Whatever passes as Sanskrit is reported.** A syllable passes only if it's made of the Sanskrit tables' parts, and one of them isn't Tibetan. It then lies in exactly one passage, and passages are grouped as described above.
- **Notes and passages point at the right place,** both on the page and in the output. Each has the right line and column, and names the last page marker that was found before it.
- **A syllable's parts hold all its letters and signs, in order,** with the root in the first stack that has a vowel.
- **No call of a `Transliterator` panics or runs forever.**

The rules on spelling and Sanskrit don't cover a letter that's typed as an escape. From Tibetan script, they're proved only of the reading that `to_wylie` writes.

## What's only tested

- **The round trip of a whole page** is tried on short pages and random ones. Of what `to_wylie` writes for punctuation, digits, white space and foreign text, the proofs say little more than that it isn't empty.
- **The alphabet** is shared by the claims and the code. So only tests check each character's code point, which characters end a word, which Wylie is accepted, and which of its letters are stacked.
- **Finding page markers and editors' notes** is tested, and so is deciding which of them, and which stray brackets and backslashes, to flag.
- **Choosing a reading** for Tibetan script is tested. That includes its root and vowels, the effect of listed words, Sanskrit and emphasis, and leaving out needless dots.
- **The other rules on tshegs** are tested, such as which other lines get one, where a missing one is flagged, and that wrapping a line changes nothing else.
- **The other rules on notes** are tested: that each unlisted part, missing ending and second reading has one, what they say, and that the kind of line break changes no note or passage.
- **The other rules on Sanskrit** are tested: that just the words that meet the rules are taken for it, that they aren't flagged on the way back, and that Sanskrit tables change nothing else.
- **Which tables are accepted** is tested, as are which letter of a stack `parts` calls the root, and all that the Rust caller does.

## Work on it

wylie.stet has the `Transliterator` and its claims, and src/ledger.stet defines those about a whole page. To read the code, start at src/page.stet, which walks over a page, and src/syllable.stet, which converts one syllable and claims its round trip. src/choice.stet chooses among readings, and src/tshegs.stet has the rules on tshegs.

`stet prove --thorough` proves the claims, and `stet test --thorough --scripts` runs all the tests, including the caller's.
