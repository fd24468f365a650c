// The claims would let any entry be refused. These say that the tables take the Wylie of a page.

import ../wylie { Transliterator }
import ./helpers { char_of, empty_tables }
import /src/tables { BadEntry, Prefix, Tables }

test "a word can be listed whole just when a page's copy of it is converted" {
  converter = Transliterator.new(empty_tables)
  for code in 0..0x2100 {
    char = char_of(code)

    // It ends a word.
    if " \\[]0123456789/;|!:=@#$%<>()*_\n\r\t\u{0C}".chars.has(char) { continue }
    for word in ["{char}i", "k{char}i", "k+{char}i", "ka{char}"] {
      tables = Tables { ..empty_tables, syllables: [word] }
      if converter.to_tibetan(word).notes.any(note => note.concern is :unreadable(_)) {
        expect refused_entry(tables) == BadEntry { table: :syllables, entry: word }
      } else {
        expect Transliterator.new(tables).to_tibetan(word).notes == []
      }
    }
  }
}

fn refused_entry(tables: Tables) -> BadEntry? {
  _ = Transliterator.new(tables) catch bad { return bad }
  none
}

test "every table takes each spelling of a-chung" {
  a_chung = each("'", "’", "‘")
  converter = Transliterator.new(Tables {
    stacks: ["k{a_chung}", "g+{a_chung}"],
    prefixes: [Prefix { letter: a_chung, before: ["k{a_chung}", "g+{a_chung}"] }],
    vowels: ["a"],
    endings: ["{a_chung}i"],
    syllables: ["{a_chung}od"],
  })

  converted = converter.to_tibetan("'k'a'i 'g+'a 'od")
  expect converted.text == "འཀྰའི་འགྰ་འོད" and converted.notes == []
}
