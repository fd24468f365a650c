import ./classical { classical_tables }
import ./syllable { Converted, to_tibetan, to_wylie }
import ./tables { Prefix, Tables }
import /tests/helpers { words }

test "Tibetan letters with just one permitted reading are given that one" {
  // The first letter can't be the root, for want of its own row in one case and of "a" in the
  // other.
  var sanskrit_prefix = classical_tables()
  sanskrit_prefix.prefixes.push(Prefix { letter: "T", before: ["g"] })
  expect to_wylie("ཊགས", Orthography.new(sanskrit_prefix)) == Converted { text: "Tgas", doubts: [] }

  no_a = Tables { ..classical_tables(), vowels: ["e"], endings: ["ge"] }
  expect to_wylie("དགེ", Orthography.new(no_a)) == Converted { text: "dge", doubts: [] }
}

test "a needless a-chung doesn't change which root is chosen" {
  no_a = Tables { ..classical_tables(), vowels: ["e"], endings: ["ge'", "'"] }
  expect to_wylie("དགེའ", Orthography.new(no_a))
    == Converted { text: "dge'", doubts: [:needless_a_chung] }
}

test "where the tables allow two roots, the listed syllable is written" {
  rules = Orthography.new(classical_tables())
  expect ["དབས", "དམས", "མངས", "བགས", "འགས"].map(tibetan => to_wylie(tibetan, rules).text)
    == ["dbas", "dmas", "mangs", "bags", "'gas"]
}

test "of two permitted readings that aren't listed, the first letter is the root" {
  rules = Orthography.new(Tables { ..classical_tables(), syllables: [] })
  expect to_wylie("དགས", rules) == Converted { text: "dags", doubts: [:other_reading("dgas")] }
}

test "Tibetan script is judged by the Wylie that's written for it" {
  rules = Orthography.new(Tables { ..classical_tables(), vowels: ["A+i"] })
  expect to_tibetan("kA+i", rules) == Converted { text: "ཀ\u{0F71}\u{0F72}", doubts: [] }
  expect to_wylie("ཀ\u{0F71}\u{0F72}", rules)
    == Converted { text: "kI", doubts: [:unlisted_vowel("I")] }
}

fn listing(syllables: [Text]) -> Orthography {
  Orthography.new(Tables { ..classical_tables(), syllables })
}

test "a reading with sound parts wins over one that's only listed, and neither is doubted" {
  for syllables in ["daga", "daga dag", "dag daga", "dga daga"] {
    rules = listing(words(syllables))
    expect to_tibetan("dag", rules) == Converted { text: "དག", doubts: [] }
    expect to_tibetan("daga", rules) == Converted { text: "དག", doubts: [] }
    expect to_wylie("དག", rules) == Converted { text: "dag", doubts: [] }
  }
}

test "only a listed word with sound parts settles two readings" {
  expect to_wylie("དགས", listing(["dagasa"]))
    == Converted { text: "dags", doubts: [:other_reading("dgas")] }
  expect to_wylie("དགས", listing(["dagasa", "dgas", "dags"]))
    == Converted { text: "dgas", doubts: [] }
}

test "where no reading has sound parts, the first that's listed is written" {
  expect to_wylie("ཀམལ", listing(["kamala", "kaml"])) == Converted { text: "kamala", doubts: [] }
}

test "the first of two endings with the same letters is written, whatever is listed whole" {
  var tables = classical_tables()
  tables.endings.push("ma")
  expect to_wylie("ནམ", Orthography.new(tables)) == Converted { text: "nam", doubts: [] }
  tables.syllables.push("nama")
  expect to_wylie("ནམ", Orthography.new(tables)) == Converted { text: "nam", doubts: [] }
}
