// Tries Sanskrit on random tables and pages. The model makes every Sanskrit word from the tables'
// rows, where the library takes a word apart.

import random
import ../wylie { Transliterator }
import ./helpers {
  classical_only, to_other_script, with_and_without_sanskrit, with_standard_sanskrit,
}
import /src/conversion { Passage, Span }
import /src/tables { Prefix, SanskritTables, Tables }

// There are few of each, and several have the same script, so that words have several readings.
const stacks: List<Text> = ["g", "y", "T", "g+y"]
const vowels: List<Text> = ["a", "i", "aM", "I", "A+i"]
const endings: List<Text> = ["g", "ga", "y", "T", "g.y", "ga.y", "yi", "i", "gaM.i"]

const max_stacks = 3

fn some_of(entries: [Text], edit rng: random.Rng) -> List<Text> {
  var chosen = entries.filter(_ => rng.below(3) > 0)
  rng.shuffle(edit chosen)
  chosen
}

// With a dot between its stacks, a word is read the same by any tables.
pub fn random_word(edit rng: random.Rng) -> Text {
  List
    .filled_by(1 + rng.below(max_stacks), _ => {
      (stack, vowel) = (stacks[rng.below(stacks.size)], vowels[rng.below(vowels.size)])
      match rng.below(8) {
        0 => copy vowel
        1 | 2 => copy stack
        3 | 4 => stack + "a"
        else => stack + vowel
      }
    })
    .join(".")
}

pub fn random_tables(edit rng: random.Rng) -> Tables {
  Tables {
    stacks: some_of(stacks + ["gy"], edit rng),
    prefixes: [Prefix { letter: "g", before: some_of(stacks, edit rng) }],
    vowels: some_of(vowels, edit rng),
    endings: some_of(endings, edit rng),
    syllables: List.filled_by(10, _ => random_word(edit rng)),
    sanskrit: SanskritTables {
      stacks: some_of(stacks, edit rng),
      vowels: some_of(vowels, edit rng),
      endings: some_of(endings, edit rng),
    },
  }
}

data Form { stacks: List<Text> = [], ending: Text = "", is_all_tibetan: Bool = true }

fn Form.typed(self) -> Text { (@stacks + [@ending]).join(".").trim_suffix(".") }

// Every word of up to `max_stacks` that meets the last three rules for Sanskrit in NOTES.md.
fn sanskrit_forms(tables: Tables) -> List<Form> {
  var all = List<Form>(), stems: List<Form> = [Form {}]
  for _ in 0..max_stacks {
    stems = stems.flat_map(stem => with_one_more_stack(stem, tables))
    all.extend(stems)
    for stem in stems.filter(stem => not stem.typed().ends_with("M")) {
      if stem.stacks.size == max_stacks { continue }
      for ending in tables.sanskrit.endings.filter(ending => not vowels.has(ending)) {
        all.push(Form {
          ..stem,
          ending,
          is_all_tibetan: stem.is_all_tibetan and tables.endings.has(ending),
        })
      }
    }
  }

  all.filter(form => not form.is_all_tibetan)
}

fn with_one_more_stack(stem: Form, tables: Tables) -> List<Form> {
  var longer = List<Form>(), choices = copy tables.sanskrit.stacks
  if stem.stacks.is_empty() or stem.typed().ends_with("M") { choices.push("") }
  for stack in choices {
    is_tibetan = stack is "" | "g" | "y"
      or tables.stacks.has(stack)
      or tables.stacks.has(stack.replace("+", ""))
    for vowel in tables.sanskrit.vowels {
      is_all_tibetan = stem.is_all_tibetan and is_tibetan and tables.vowels.has(vowel)
      longer.push(Form { stacks: stem.stacks + [stack + vowel], is_all_tibetan })
    }
  }

  longer
}

test "just the flagged words of Sanskrit form are Sanskrit, and they pass on the way back" (
  seed: u64,
) {
  var rng = random.new(seed)
  tables = random_tables(edit rng)
  (converter, plain) = with_and_without_sanskrit(tables)
  forms = Set.of(sanskrit_forms(tables).map(form => form.typed()))
  for _ in 0..300 {
    word = random_word(edit rng)
    (there, before) = (converter.to_tibetan(word), plain.to_tibetan(word))
    if before.notes != [] and forms.has(word) {
      expect there.text == before.text and there.notes == [] and there.passages.size == 1
      expect converter.to_wylie(there.text).notes == []
    } else {
      expect there == before and there.passages == []
    }
  }
}

test "flagged Tibetan letters get the Sanskrit reading with the longest ending, if any" (
  seed: u64,
) {
  var rng = random.new(seed)
  tables = random_tables(edit rng)
  (converter, plain) = with_and_without_sanskrit(tables)
  by_script = sanskrit_forms(tables).group_by(form => plain.to_tibetan(form.typed()).text)
  for _ in 0..300 {
    tibetan = plain.to_tibetan(random_word(edit rng)).text
    (back, before) = (converter.to_wylie(tibetan), plain.to_wylie(tibetan))
    expect converter.to_tibetan(back.text).text == tibetan
    if before.notes != [] and by_script.get(tibetan) is some(readings) {
      expect back.notes == [] and back.passages.size == 1
      written = readings.filter(form => plain.parts(form.typed()) == plain.parts(back.text))
      expect longest_ending(written, plain) == longest_ending(readings, plain)
    } else {
      expect back == before and back.passages == []
    }
  }
}

fn longest_ending(forms: [Form], converter: Transliterator) -> Int? {
  forms.map(form => converter.to_tibetan(form.ending).text.size).max()
}

test "approving more words changes no syllable that had no note and wasn't Sanskrit" (seed: u64) {
  var rng = random.new(seed)
  var tables = random_tables(edit rng)
  before = Transliterator.new(tables)
  words = List.filled_by(300, _ => random_word(edit rng))
  tables.syllables.extend(words[..150])
  after = Transliterator.new(tables)
  for word in words {
    tibetan = before.to_tibetan(word).text
    back = before.to_wylie(tibetan)
    if back.notes == [] and back.passages == [] { expect after.to_wylie(tibetan) == back }
  }
}

type Kind = sanskrit | other_word | marker | neither

// A word has the tsheg that ends it, so that two fragments never make one word.
table Fragment      | wylie: Str  | tibetan: Str | kind: Kind {
  om                | "oM "       | "ཨོཾ་"         | :sanskrit
  phat              | "phaT "     | "ཕཊ་"        | :sanskrit
  sound             | "ka "       | "ཀ་"         | :other_word
  slip              | "zhA "      | "ཞཱ་"         | :other_word
  unreadable        | "bqa "      | "ༀ་"         | :other_word
  bracketed_marker  | "[1b]"      | "[1b]"       | :marker
  bare_marker       | "@2A"       | "@2A"        | :marker
  shad              | "/"         | "།"          | :neither
  digit             | "1"         | "༡"          | :neither
  escape_or_foreign | "\\u0F40"   | "é"          | :neither
  line_break        | "\n"        | "\n"         | :neither
  note              | "[oM [3a]]" | "[oM [3a]]"  | :neither
}

// A few of one fragment in a row, so that random pages often have five or six words together.
data Run { fragment: Fragment, count: RunSize }
type RunSize = Int where 1 <= it <= 6

fn page_of(fragments: [Fragment], is_wylie: Bool) -> Text {
  fragments.map(fragment => if is_wylie { fragment.wylie } else { fragment.tibetan }).join("")
}

// The first and the last fragment of each passage.
fn model_passages(fragments: [Fragment]) -> List<(Int, Int)> {
  var found = List<(Int, Int)>()
  for at, fragment in fragments {
    if fragment.kind != :sanskrit { continue }
    if found.last() is some((first, last)) and are_joined_by(fragments[last + 1..at]) {
      found[found.size - 1] = (first, at)
    } else {
      found.push((at, at))
    }
  }

  found
}

fn are_joined_by(between: [Fragment]) -> Bool {
  between.count(fragment => fragment.kind == :other_word) <= 5
    and between.all(fragment => fragment.kind != :marker)
}

test "a page has the model's passages, and loses only the notes on their Sanskrit" (
  runs: [Run],
  is_wylie: Bool,
) {
  (converter, plain) = (with_standard_sanskrit(), classical_only())
  fragments = runs.flat_map(run => List.filled(run.count, run.fragment))
  page = page_of(fragments, is_wylie)
  converted = to_other_script(converter, page, is_wylie)
  expect converted.passages == model_passages(fragments).map(((first, last)) => {
    before = page_of(fragments[..first], is_wylie)
    through = copy page_of(fragments[..last + 1], is_wylie).trim_suffix(" ").trim_suffix("་")
    lines = before.split('\n').list()
    Passage {
      source: Span { start: before.size, end: through.size },
      output: Span {
        // The passage's line isn't blank, so a form feed, which is copied, stands in for it.
        start: to_other_script(converter, before + "\u{0C}", is_wylie).text.size - 1,
        end: to_other_script(converter, through, is_wylie).text.size,
      },
      line: lines.size,
      column: lines[lines.size - 1].char_count() + 1,
      marker: to_other_script(plain, before, is_wylie).asides
        .last_where(aside => aside.kind == :page_marker)?.source,
    }
  })

  kept = to_other_script(plain, page, is_wylie).notes.filter(
    note => note.concern is not :doubtful(_)
      or page[note.source.start..note.source.end] is not "oM" | "phaT" | "ཨོཾ" | "ཕཊ"
  )
  expect converted.notes.map(note => (note.concern, note.source, note.line, note.column))
    == kept.map(note => (note.concern, note.source, note.line, note.column))
}
