import ./alphabet { Letter, Sign }
import ./classical { classical_tables }
import ./tables { Prefix, Tables }
import /tests/helpers { words }

const thirty = "k kh g ng c ch j ny t th d n p ph b m ts tsh dz w zh z ' y r l sh s h"

fn expect_round_trip(tibetan: Str, rules: Orthography) {
  expect to_tibetan(to_wylie(tibetan, rules).text, rules).text == tibetan
}

// Every prefix and stack that the tables permit, and a-chen.
fn onsets(tables: Tables) -> List<Text> {
  var all = words(thirty) + tables.stacks
  all.push("")
  for prefix in tables.prefixes {
    for stack in prefix.before {
      all.push(if prefix.letter == "g" and stack == "y" { "g.y" } else { prefix.letter + stack })
    }
  }

  all
}

test "every classical syllable comes back as it was typed, or else is doubted" {
  tables = classical_tables()
  rules = Orthography.new(tables)
  var with_two_readings = List<Text>()
  for onset in onsets(tables) {
    for vowel in tables.vowels {
      for ending in tables.endings + [""] {
        wylie = onset + vowel + ending
        there = to_tibetan(wylie, rules)
        back = to_wylie(there.text, rules)

        // An a-chung is needless just where the syllable would pass without it.
        expect there.doubts.has(:needless_a_chung)
          == (ending == "'" and passes(onset + vowel, rules))
        match there.doubts {
          [] => expect back == Converted { text: wylie, doubts: [] }
          [:needless_a_chung] => expect back == Converted { text: wylie, doubts: there.doubts }
          [:other_reading("dags" | "dgas")] => expect back
            == Converted { text: "dags", doubts: [:other_reading("dgas")] }
          [:other_reading(other)] => {
            expect back == Converted { text: other, doubts: [] }
            with_two_readings.push(other)
          }
          else => expect there.doubts == [:missing_ending] and vowel == "a" and ending == ""
        }
      }
    }
  }

  expect with_two_readings.sorted() == tables.syllables.sorted()
}

test "the classical tables silently turn no word into another" {
  // Of the syllables whose letters have two readings, these are in use.
  in_use = "dags dgas dangs dbas dmas bags mags mangs 'gas 'bas"
  tables = classical_tables()
  expect tables.syllables.all(listed => in_use.words().has(listed))

  rules = Orthography.new(tables)
  for word in in_use.words() {
    back = to_wylie(to_tibetan(word, rules).text, rules)
    if back.text != word { expect back.doubts == [:other_reading(word)] }
  }
}

test "any three letters make the round trip, side by side or stacked" {
  rules = Orthography.new(classical_tables())
  heads = Letter.all.map(letter => letter.head).filter(form => not form.is_empty())
  forms = heads + Letter.all.map(letter => letter.below).filter(form => not form.is_empty())
  for first in heads {
    for second in forms {
      for third in forms {
        letters = "{first}{second}{third}"
        if has_stack_under_a_chen(letters) { continue }
        expect_round_trip(letters, rules)
        expect_round_trip(letters + "\u{0f72}", rules)
      }
    }
  }
}

// Wylie has no spelling for these, so they're refused.
fn has_stack_under_a_chen(tibetan: Str) -> Bool {
  Letter.all.any(letter => not letter.below.is_empty() and tibetan.contains("ཨ" + letter.below))
}

test "any two signs make the round trip" {
  rules = Orthography.new(classical_tables())
  for first in Sign.all {
    for second in Sign.all {
      for letters in ["ཨ", "ཀ", "དག", "རྒྱ", "པདྨ"] {
        for after in ["", "ས", "ཨ", "ཡི"] {
          expect_round_trip("{letters}{first.script}{second.script}{after}", rules)
        }
      }
    }
  }
}

// These are the letters whose spellings run together, so random tables and syllables often meet.
table Tricky | wylie: Str | head: Str | below: Str {
  t          | "t"        | "ཏ"       | "\u{0F9F}"
  s          | "s"        | "ས"       | "\u{0FA6}"
  h          | "h"        | "ཧ"       | "\u{0FB7}"
  n          | "n"        | "ན"       | "\u{0FA3}"
  g          | "g"        | "ག"       | "\u{0F92}"
  y          | "y"        | "ཡ"       | "\u{0FB1}"
}

data Column { top: Tricky, under: Tricky?, sign: Sign? }

fn row(letters: [Tricky]) -> Text { letters.map(letter => letter.wylie).join("") }

fn odd_tables(
  stacks: [(Tricky, Tricky, Tricky?)],
  prefixes: [(Tricky, Tricky)],
  endings: [(Tricky, Bool)],
) -> Tables {
  Tables {
    stacks: stacks.map(((a, b, c)) => row([a, b]) + (c?.wylie else "")),
    prefixes: prefixes.map(((letter, root)) => Prefix {
      letter: letter.wylie,
      before: [root.wylie],
    }),
    vowels: ["a"],
    endings: endings.map(((letter, has_a)) => letter.wylie + if has_a { "as" } else { "" }),
    syllables: ["t.sa", "ng.ya"],
  }
}

test "the round trip holds whatever the tables say" (
  stacks: [(Tricky, Tricky, Tricky?)],
  prefixes: [(Tricky, Tricky)],
  endings: [(Tricky, Bool)],
  columns: [Column],
) {
  rules = Orthography.new(odd_tables(stacks, prefixes, endings))
  written = columns.map(
    column => "{column.top.head}{column.under?.below else ""}{column.sign?.script else ""}"
  )
  for start in 0..written.size { expect_round_trip(written[start..].join(""), rules) }
}

type Typed = letter(Letter) | sign(Sign) | plus | dot

test "whatever Wylie is accepted gives Tibetan that makes the round trip" (typed: [Typed]) {
  rules = Orthography.new(classical_tables())
  keys = typed.map(key => match key {
    :letter(letter) => letter.wylie
    :sign(sign) => sign.wylie
    :plus => "+"
    :dot => "."
  })

  // A long run of random keys is seldom accepted, so try each part of it.
  for start in 0..keys.size {
    for end in start + 1..=min(keys.size, start + 8) {
      converted = to_tibetan(keys[start..end].join(""), rules) catch _ { continue }
      expect_round_trip(converted.text, rules)
    }
  }
}

test "a spelling that the tables don't permit is never passed in silence" {
  tables = classical_tables()
  rules = Orthography.new(tables)
  permitted_onsets = Set.of(onsets(tables))
  letters = Letter.all.map(letter => copy letter.wylie)  // A-chen's is empty, for shorter rows.
  for first in letters {
    for second in letters {
      for third in letters {
        letters_in_row = first + second + third
        expect passes(letters_in_row + "og", rules) == permitted_onsets.has(letters_in_row)
        expect passes("ko" + letters_in_row, rules)
          == (letters_in_row == ""
            or (tables.endings.has(letters_in_row) and letters_in_row != "'"))
        expect passes("b{letters_in_row}og", rules) == permitted_onsets.has("b" + letters_in_row)
      }
    }
  }
}

fn passes(wylie: Str, rules: Orthography) -> Bool {
  to_tibetan(wylie, rules).doubts.is_empty() catch _ { false }
}
