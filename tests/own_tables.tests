// Tries the flags on tables that have nothing of the classical ones, against a model that only
// compares a syllable's parts with the tables' rows.

import random
import ../wylie { Transliterator }
import /src/conversion { Concern, Conversion }
import /src/tables { Prefix, Tables }

// There are few of each, so that tables and syllables often meet. In a row, n and g are misread.
const prefixes: List<Text> = ["n", "g", "T"]
const stacks: List<Text> = ["g", "y", "T", "g+y", "n+g", "s+g+y"]
const vowels: List<Text> = ["a", "i", "aM", "I", "o+o"]
const endings: List<Text> = ["g", "y", "g.y", "n.g", "g+y", "gi", "gay", "giy", "ya", "i"]

// The stacks that can also be listed with no plus signs.
const rows: List<Text> = ["gy", "sgy"]

data Syllable { prefix: Text, stack: Text, vowel: Text, ending: Text }

// With every separator written, it's read the same by any tables.
fn Syllable.typed(self) -> Text {
  [@prefix, @stack + @vowel, @ending].filter(part => not part.is_empty()).join(".")
}

const syllables: List<Syllable> = all_syllables()

fn all_syllables() -> List<Syllable> {
  var all = List<Syllable>()
  for prefix in prefixes + [""] {
    for stack in stacks {
      for vowel in vowels {
        for ending in endings + [""] { all.push(Syllable { prefix, stack, vowel, ending }) }
      }
    }
  }

  all
}

data Model {
  onsets: List<(Text, Text)>,
  stacks: List<Text>,
  has_rows: Bool,
  vowels: List<Text>,
  endings: List<Text>,
  syllables: List<Syllable>,
}

fn Model.random(seed: u64) -> Model {
  var rng = random.new(seed)
  onsets = prefixes.flat_map(prefix => stacks.map(stack => (copy prefix, copy stack)))
  Model {
    onsets: onsets.filter(_ => rng.below(2) == 0),
    stacks: stacks.filter(_ => rng.below(2) == 0),
    has_rows: rng.below(2) == 0,
    vowels: vowels.filter(_ => rng.below(4) > 0),
    endings: endings.filter(_ => rng.below(2) == 0),
    syllables: syllables.filter(_ => rng.below(20) == 0),
  }
}

fn Model.converter(self) -> Transliterator {
  Transliterator.new(Tables {
    stacks: @stacks.map(stack => if @has_rows and rows.has(stack.replace("+", "")) {
      stack.replace("+", "")
    } else {
      stack
    }),
    prefixes: @onsets.map(((letter, stack)) => Prefix { letter, before: [stack] }),
    vowels: @vowels,
    endings: @endings,
    syllables: @syllables.map(syllable => syllable.typed()),
  })
}

type Part = prefix | stack | vowel | ending

fn Model.unlisted_parts(self, syllable: Syllable) -> List<Part> {
  if @syllables.has(syllable) { return [] }
  Part.all.filter(part => not match part {
    :prefix => syllable.prefix == "" or @onsets.has((syllable.prefix, syllable.stack))
    :stack => syllable.stack is "g" | "y" or @stacks.has(syllable.stack)
    :vowel => @vowels.has(syllable.vowel)
    :ending => syllable.ending == "" or @endings.has(syllable.ending)
  })
}

fn flagged_part(concern: Concern) -> Part? {
  match concern {
    :doubtful(:unlisted_prefix(_)) => :prefix
    :doubtful(:unlisted_stack(_)) => :stack
    :doubtful(:unlisted_vowel(_)) => :vowel
    :doubtful(:unlisted_ending(_)) => :ending
    else => none
  }
}

test "just the parts that the tables don't list are flagged" (seed: u64) {
  model = Model.random(seed)
  converter = model.converter()
  for syllable in syllables {
    notes = converter.to_tibetan(syllable.typed()).notes
    expect notes.filter_map(note => flagged_part(note.concern)) == model.unlisted_parts(syllable)
  }
}

test "a page comes back with the same code points and the same concerns" (seed: u64) {
  converter = Model.random(seed).converter()
  tibetan = converter.to_tibetan(syllables.map(syllable => syllable.typed()).join(" ")).text
  there = converter.to_wylie(tibetan)
  back = converter.to_tibetan(there.text)
  expect back.text == tibetan
  expect back.notes.map(note => (note.concern, note.source, note.output))
    == there.notes.map(note => (note.concern, note.output, note.source))
}

test "what passes in Wylie passes in Tibetan script" (seed: u64) {
  model = Model.random(seed)
  (converter, bare) = (model.converter(), Model { ..model, syllables: [] }.converter())
  var flagged = List<(Text, Text)>()
  for syllable in syllables {
    there = converter.to_tibetan(syllable.typed())
    back = converter.to_wylie(there.text)
    if there.notes.is_empty() and not back.notes.is_empty() {
      // A word that passes only by being listed doesn't settle two better readings of its letters.
      if not has_sound_parts(bare.to_tibetan(syllable.typed())) and has_sound_parts(back) {
        continue
      }

      flagged.push((syllable.typed(), "{back.text}: {back.notes[0].concern}"))
    }
  }

  expect flagged == []
}

// Half of all the syllables, in any order, so that many have the same Tibetan letters.
fn long_list(seed: u64) -> List<Syllable> {
  var rng = random.new(seed), list = copy syllables
  rng.shuffle(edit list)
  list.first_items(list.size / 2)
}

test "approving more words changes no syllable that had no note" (seed: u64) {
  model = Model.random(seed)
  before = model.converter()
  after = Model { ..model, syllables: model.syllables + long_list(seed) }.converter()
  for syllable in syllables {
    there = before.to_tibetan(syllable.typed())
    if there.notes.is_empty() { expect after.to_tibetan(syllable.typed()) == there }
    back = before.to_wylie(there.text)
    if back.notes.is_empty() { expect after.to_wylie(there.text) == back }
  }
}

fn has_sound_parts(converted: Conversion) -> Bool {
  converted.notes.all(note => note.concern is :doubtful(:other_reading(_)))
}

test "the first listed word settles a doubt, unless its parts are worse" (seed: u64) {
  model = Model { ..Model.random(seed), syllables: long_list(seed) }
  (listing, bare) = (model.converter(), Model { ..model, syllables: [] }.converter())
  by_script = model.syllables.map(word => word.typed()).group_by(word => bare.to_tibetan(word).text)
  for tibetan, words in by_script {
    (usual, written) = (bare.to_wylie(tibetan), listing.to_wylie(tibetan))
    settler = words.first_where(
      word => has_sound_parts(bare.to_tibetan(word)) or not has_sound_parts(usual)
    )

    if not usual.notes.is_empty() and settler is some(word) {
      expect bare.parts(written.text) == bare.parts(word) and written.notes == []
    } else {
      expect written == usual
    }
  }
}
