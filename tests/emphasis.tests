// The marks U+0F35 and U+0F37, which only underline a syllable, as a caller sees them.

import random
import ../wylie { Transliterator }
import ./helpers {
  classical_only, note_places, passage_places, with_and_without_sanskrit, with_sanskrit,
  with_standard_sanskrit,
}
import ./sanskrit_model { random_tables, random_word }
import /src/classical { classical_tables }
import /src/standard_sanskrit { standard_sanskrit_tables }
import /src/tables { SanskritTables, Tables }

fn expect_each_flagged(tibetan: Str, wylie: Str) {
  for sanskrit in [SanskritTables {}, standard_sanskrit_tables()] {
    converter = with_sanskrit(sanskrit)
    back = converter.to_wylie(tibetan)
    expect back.text == wylie and back.passages == []
    expect converter.to_tibetan(wylie).text == tibetan

    var flagged = back.notes.map(note => wylie[note.output.start..note.output.end])
    flagged.dedup()
    expect flagged.join(" ") == wylie
  }
}

test "emphasis at a syllable's end adds no vowel, and doesn't move the root" {
  expect_each_flagged("སངས༵་རྒྱས༵་ཆོས༷་དག༷་དགའ༷་གཡག༵", "sangs~X rgyas~X chosX dagX dga'X g.yag~X")
}

test "emphasis is written where it stands" {
  expect_each_flagged("བ༵སྒྲུབས་སང༵ས་ས༵ང༵ས༵་གཀར༷", "b~Xsgrubs sang~Xs sa~Xng~Xs~X gkarX")
  expect_each_flagged("ས༵ངས་ཆོ༷ས་པའི༷", "sa~Xngs choXs pa'iX")
}

test "a note names the ending that the word has" {
  back = classical_only().to_wylie("སངས༵")
  expect back.notes.map(note => note.concern) == [:doubtful(:unlisted_ending("ngs~X"))]
}

test "with emphasis inside a stack or before a vowel sign, it counts as any other mark" {
  expect_each_flagged("ས\u{0F35}\u{0F92}ས\u{0F35}", "ས\u{0F35}\u{0F92}ས\u{0F35}")
  expect_each_flagged("ཆ\u{0F37}\u{0F7C}ས\u{0F37}", "chaX+osaX")
  expect_each_flagged("ཆ\u{0F37}\u{0F7E}\u{0F7C}ས\u{0F37}", "chaXM+osaX")
  expect_each_flagged("ཀ\u{0F71}\u{0F37}\u{0F72}ས\u{0F37}", "kAX+isaX")
}

test "underlined Sanskrit is read by the Tibetan tables" {
  page = "ཕཊ་ཕཊ༷"
  back = with_standard_sanskrit().to_wylie(page)
  expect back.text == "phaT phaTaX"
  expect passage_places(page, back) == [(1, 1, "ཕཊ")]
  expect note_places(page, back) == [(1, 4, "ཕཊ༷")]
}

test "a reading that the tables accept with its emphasis is written" {
  var tables = classical_tables()
  tables.vowels.push("aX")
  tables.endings.extend(["s~X", "bs~X"])
  tables.syllables.push("sangasa~X")
  tables.sanskrit = SanskritTables { stacks: ["n", "m"], vowels: ["a", "a~X"] }
  back = Transliterator.new(tables).to_wylie("དག༷་སངས༵་ནམ༵་དབས༵")
  expect back.text == "dgaX sangasa~X nama~X dabs~X"
  expect back.notes.map(note => note.concern) == [:doubtful(:other_reading("dbas~X"))]
}

// Puts marks anywhere but inside a stack or before a vowel sign.
fn underlined(tibetan: Str, edit rng: random.Rng) -> Text {
  marks = ["", "", "", "\u{0F35}", "\u{0F37}", "\u{0F37}\u{0F35}"]
  chars = tibetan.char_list()
  var marked = ""
  for at, char in chars {
    marked.push_char(char)
    if chars.get(at + 1) is not some('\u{0F71}'..='\u{0F7D}' | '\u{0F90}'..='\u{0FBC}') {
      marked.add(marks[rng.below(marks.size)])
    }
  }

  marked
}

// A mark parts two letters as a dot does, so the dots may differ.
fn letters_and_vowels(wylie: Str) -> Text {
  wylie.replace("~X", "").replace("X", "").replace(".", "")
}

// The tables mustn't list either mark.
fn expect_only_underlining(syllables: [Text], tables: Tables, edit rng: random.Rng) {
  (converter, plain) = with_and_without_sanskrit(tables)
  for bare in syllables {
    marked = underlined(bare, edit rng)
    if marked == bare { continue }
    back = converter.to_wylie(marked)
    expect letters_and_vowels(back.text) == letters_and_vowels(plain.to_wylie(bare).text)

    there = converter.to_tibetan(back.text)
    expect there.text == marked and back.notes != []
    expect back.notes.map(note => note.concern) == there.notes.map(note => note.concern)
  }
}

test "emphasis changes no root or vowel of any short row of stacks" {
  stacks = ["ག", "ད", "བ", "མ", "འ", "ང", "ས", "ཡ", "ཨ", "ཊ", "གྱ", "དྨ", "གི", "འི", "ཨོཾ"]
  var rng = random.new(1), rows: List<Text> = [""]
  tables = Tables { ..classical_tables(), sanskrit: standard_sanskrit_tables() }
  for _ in 0..4 {
    rows = rows.flat_map(row => stacks.map(stack => row + stack))
    expect_only_underlining(rows, tables, edit rng)
  }
}

test "emphasis changes no root or vowel, whatever the tables say" (seed: u64) {
  var rng = random.new(seed)
  tables = random_tables(edit rng)
  converter = Transliterator.new(tables)
  words = tables.syllables + List.filled_by(300, _ => random_word(edit rng))
  expect_only_underlining(words.map(word => converter.to_tibetan(word).text), tables, edit rng)
}
