# wylie

A library for Rust programs that converts pages between Wylie and Tibetan script. It works out each syllable's prefix, stack, vowel and endings, and returns the converted text with notes for a proofreader. An unusual spelling is converted as it stands and flagged. What can't be converted is copied and flagged.

## Build it and try it

    stet release wylie.stet --lib rust -o dist/rust
    cd hosts/rust
    cargo run -q -- to-tibetan samples/page.txt

hosts/rust is a small caller. It writes the page to standard output, and the notes to standard error:

    [1a] ༄༅། །སངས་རྒྱས་ཀུནད་ལ་ཕྱག་འཚལ་ལོ། [margin torn]
    [1b] གཡག་དང་གྱང་གི་པདྨ་བཀར་shiq།
    samples/page.txt:1:23: [1a] kund: the tables don't list the ending "nd"
    samples/page.txt:2:26: [1b] pad+ma: the tables don't list the ending "d+ma"
    samples/page.txt:2:38: [1b] shiq: not converted, since Wylie has no "q" (U+0071)

`to-wylie` converts the other way. A last argument such as `samples/tables.txt` adds rows to the classical tables, and `cargo test` runs the caller's tests.

## Call it

Add `stet_wylie = { path = "dist/rust" }` to your dependencies. `cargo doc` describes every type.

```rust
use stet_wylie::{classical_tables, Transliterator};

fn main() -> Result<(), Box<dyn std::error::Error>> {
    let mut tables = classical_tables()?; // Or build a `Tables` of your own.
    tables.syllables.push("pad+ma".into());
    let converter = Transliterator::new(&tables)?;

    let page = "[1a]g.yag pad+ma gkar/";
    let tibetan = converter.to_tibetan(page)?;
    assert_eq!(tibetan.text, "[1a]གཡག་པདྨ་གཀར།");
    for note in &tibetan.notes {
        let spelling = &page[note.source.start..note.source.end];
        println!("line {}: {spelling}: {}", note.line, note.concern); // Only gkar is flagged.
    }

    assert_eq!(converter.to_wylie(&tibetan.text)?.text, page);
    assert_eq!(converter.parts("bsgrubs")?.unwrap().root, "g");
    Ok(())
}
```

Make one `Transliterator`, and use it for every page, from any thread. It converts one to three million syllables a second.

| Table | What it lists |
|-|-|
| `stacks` | Stacks such as `rgy`. **These also decide how Wylie is read,** so listing `dm` would stack `dmar`. To permit a stack only where it's typed with a plus, list `d+m`. |
| `prefixes` | Each prefix, and the letters and stacks that it may come before |
| `vowels` | Vowels with any marks, such as `i` or `oM` |
| `endings` | All that may follow the vowel, such as `g`, `gs` or `'i` |
| `syllables` | Whole syllables that are never flagged. They also settle two readings, such as `dgas` and `dags` for དགས. |

## The Wylie that it reads and writes

It's Extended Wylie (EWTS). NOTES.md has the finer rules.

- The letters before a vowel make the tallest stack that the tables list. A dot keeps letters apart (`g.yag`), and a plus stacks them (`pad+ma`).
- Sanskrit has `T Th D N Sh R +W +Y`, the vowels `A I U ai au -i -I`, and the marks ``M ~M ~M` H ? & ^ X ~X``.
- A space after a syllable is a tsheg, and `_` is a real space. The punctuation is `/ ; | ! : = * @ # $ % < > ( )`. `\u0F12` gives any code point, and `\k` is a Latin k.
- Page markers (`[12a]`, `[12b.3]`, `@012A`) and editors' notes (anything else in square brackets) are copied. A note may have several lines, and other notes inside it.

## What's proved, and what's tested

**Proved,** for any tables:
- Reading a Wylie syllable corrects nothing. Its Tibetan has the letters and signs that were typed, in the same order, and no others apart from ཨ, which carries a lone vowel. Which letters are stacked, where ཨ goes and each letter's code point are only tested.
- Each page marker and editor's note that's found is in the output byte for byte, in the same order, at the place that's reported. Finding them, and that they stay between the same syllables, is only tested.
- No index or conversion goes out of range.

**Checked on every call:** each syllable that `to_wylie` accepts is read back, and has to give the same code points. If one didn't, the call would return an error and no text. No test has made that happen.

**Only tested:**
- The round trip of a whole Tibetan page, and of what `to_tibetan` accepts. The tests try every classical syllable, every three letters, every two characters, and random pages and tables.
- Which syllables are flagged, the parts that are found, and where each note points.
- That what can't be converted stays in the text.

The classical tables were written from the standard rules of spelling, and haven't been compared with a corpus or another converter.
