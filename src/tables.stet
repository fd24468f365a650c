// The caller's tables of permitted letter combinations, and the form that they're looked up in.

import ./alphabet { Glyph, Letter, Stack, is_well_formed, script_of, split_stacks, without_a }
import ./reading { Stacks, is_read_as, is_row, read }
import ./script { encode }
import ./spelling { letter_tokens, spell_letters }
import ./tokens { Token, straighten, tokenize, wylie_of }

// The letter combinations that are permitted. Every entry is in Wylie.
pub data Tables {
  // Stacks such as "rgy", which are then read as stacks wherever they come before a vowel. An entry
  // with plus signs, such as "d+m", is permitted too, but is only stacked where it's typed so. The
  // thirty Tibetan letters need no entry, and a Sanskrit letter such as "T" does.
  stacks: List<Text>,
  prefixes: List<Prefix>,
  // Vowels along with any marks, such as "i" or "aM".
  vowels: List<Text>,
  // All that may follow the vowel, such as "g", "gs" or "'i".
  endings: List<Text>,
  // Whole syllables that are never flagged. Where Tibetan letters have two readings, as "dags" and
  // "dgas" do, the first that's listed here is the one that's written. But a reading whose parts
  // raise no doubt, such as "nam", wins over one that passes only by being here, such as "nama".
  syllables: List<Text>,
  // While these are empty, no syllable is Sanskrit.
  sanskrit: SanskritTables = SanskritTables {},
}

// The parts of Sanskrit words. They judge only what the Tibetan tables would flag.
pub data SanskritTables {
  // Stacks such as "d+m", and single letters too. They never decide which letters are stacked.
  stacks: List<Text> = [],
  // Vowels along with any marks, such as "a", "I" or "oM".
  vowels: List<Text> = [],
  // All that may follow the last stack's vowel, such as "T" or "'i".
  endings: List<Text> = [],
}

// A prefix, and the letters and stacks that it may come before.
pub data Prefix { letter: Text, before: List<Text> }

pub type Table =
  | stacks
  | prefixes
  | vowels
  | endings
  | syllables
  | sanskrit_stacks
  | sanskrit_vowels
  | sanskrit_endings

// An entry that isn't Wylie, or isn't the kind of thing that its table lists.
pub data BadEntry { table: Table, entry: Text }

BadEntry is Shown {
  fn text(self) -> Text { "\"{@entry}\" can't be in the table of {@table.name}" }
}

pub type Orthography {
  pub readonly plain_stacks: Stacks,
  stacks: Set<List<Glyph>>,
  prefixes: Set<Letter>,
  prefixed: Set<List<Glyph>>,  // Each is a prefix and then a stack's letters.
  vowels: Set<List<Glyph>>,
  pub readonly endings: Spellings,
  pub readonly syllables: Spellings,
  pub readonly sanskrit: SanskritParts,
}
  // A-chen is never a prefix, since Wylie can't write it with no vowel.
  claim not @prefixes.has(:a_chen)
  claim every onset in @prefixed { onset.first() != :head(:a_chen) }

// Whether it permits each thing that the tables list, and nothing else but the thirty letters.
pub spec fn Orthography.follows(self, tables: Tables) -> Bool {
  every row: List<Letter> { @plain_stacks.lists(row) == lists_row(tables.stacks, row) }
    and every glyphs: List<Glyph> {
      @permits_stack(glyphs) == (is_one_of_thirty(glyphs) or lists_stack(tables.stacks, glyphs))
        and @permits_prefix(glyphs) == lists_onset(tables.prefixes, glyphs)
        and @permits_vowel(glyphs) == lists_vowel(tables.vowels, glyphs)
        and @endings.has(glyphs) == lists(tables.endings, glyphs, @plain_stacks)
        and @syllables.has(glyphs) == lists(tables.syllables, glyphs, @plain_stacks)
    }
    and @sanskrit.follows(tables.sanskrit, @plain_stacks)
}

spec fn is_one_of_thirty(glyphs: [Glyph]) -> Bool { glyphs is [:head(letter)] and letter.is_native }

spec fn lists_row(entries: [Text], row: [Letter]) -> Bool {
  any entry in entries {
    not entry.contains("+") and stack_letters(entry) is some(letters) and letters == row
  }
}

spec fn lists_stack(entries: [Text], glyphs: [Glyph]) -> Bool {
  any entry in entries {
    stack_letters(entry) is some(letters) and stacked(letters) == glyphs
  }
}

// An onset is a prefix and then a stack's letters.
spec fn lists_onset(rows: [Prefix], glyphs: [Glyph]) -> Bool {
  any row in rows { is_onset(glyphs, row.letter, row.before) }
}

spec fn is_onset(glyphs: [Glyph], prefix: Str, stacks: [Text]) -> Bool {
  stack_letters(prefix) is some([letter])
    and glyphs.first() == :head(letter)
    and lists_stack(stacks, glyphs[1..])
}

// A vowel by itself is read as sitting on a-chen.
spec fn lists_vowel(entries: [Text], signs: [Glyph]) -> Bool {
  lists(entries, [Glyph.head(:a_chen)] + signs, Stacks.new())
}

spec fn lists(entries: [Text], glyphs: [Glyph], stacks: Stacks) -> Bool {
  any entry in entries { is_read_as(straighten(entry), glyphs, stacks) }
}

pub fn Orthography.new(tables: Tables) -> Orthography fails BadEntry {
  claim if succeeds { result.follows(tables) }
  claim never panics

  (plain_stacks, stacks) = read_stacks(:stacks, tables.stacks)
  (prefixes, prefixed) = read_prefixes(tables.prefixes)
  Orthography {
    stacks,
    prefixes,
    prefixed,
    vowels: read_vowels(:vowels, tables.vowels),
    endings: Spellings.new(:endings, tables.endings, plain_stacks),
    syllables: Spellings.new(:syllables, tables.syllables, plain_stacks),
    sanskrit: SanskritParts.new(tables.sanskrit, plain_stacks),
    plain_stacks,
  }
}

pub fn Orthography.permits_stack(self, letters: [Glyph]) -> Bool {
  (letters is [:head(letter)] and letter.is_native) or @stacks.has(letters)
}

pub fn Orthography.is_prefix(self, letter: Letter) -> Bool { @prefixes.has(letter) }

pub fn Orthography.permits_prefix(self, prefix_and_letters: [Glyph]) -> Bool {
  @prefixed.has(prefix_and_letters)
}

pub fn Orthography.permits_vowel(self, signs: [Glyph]) -> Bool { @vowels.has(signs) }

pub type SanskritParts {
  pub readonly stacks: Set<List<Glyph>>,
  pub readonly vowels: Set<List<Glyph>>,
  pub readonly endings: Set<List<Glyph>>,
  // These go by code points and not glyphs, since the script of "A+i" is decoded as "I".
  pub readonly vowels_by_script: Map<Text, List<List<Glyph>>>,
  // The longest script comes first.
  pub readonly endings_by_script: Map<Text, List<List<Glyph>>>,
}
  claim every script, entries in @vowels_by_script {
    every signs in entries { script_of(signs) == script.bytes and is_one_vowel(signs) }
  }
  claim every script, entries in @endings_by_script {
    every glyphs in entries {
      script_of(glyphs) == script.bytes and is_well_formed(glyphs) and @endings.has(glyphs)
    }
  }

// Whether these are signs that can go on any stack, even on a-chen.
pub spec fn is_one_vowel(signs: [Glyph]) -> Bool {
  signs.first() is some(first)
    and first.is_vowel()
    and every at in 1..signs.size { signs[at] is :sign(sign) and sign != :a }
}

spec fn SanskritParts.follows(self, tables: SanskritTables, plain_stacks: Stacks) -> Bool {
  every glyphs: List<Glyph> {
    @stacks.has(glyphs) == lists_stack(tables.stacks, glyphs)
      and @vowels.has(glyphs) == lists_vowel(tables.vowels, glyphs)
      and @endings.has(glyphs) == lists(tables.endings, glyphs, plain_stacks)
  }
}

// `plain_stacks` are the Tibetan ones, since the endings have to be read as a page is.
fn SanskritParts.new(tables: SanskritTables, plain_stacks: Stacks) -> SanskritParts fails BadEntry {
  claim if succeeds { result.follows(tables, plain_stacks) }

  (_, stacks) = read_stacks(:sanskrit_stacks, tables.stacks)
  vowels = read_vowels(:sanskrit_vowels, tables.vowels)
  endings = Spellings.new(:sanskrit_endings, tables.endings, plain_stacks).all
  longest_first = endings.keys().sorted_by(ending => -encode(ending).size)
  SanskritParts {
    stacks,
    vowels_by_script: group_by_script(vowels.keys()),
    endings_by_script: group_by_script(longest_first),
    vowels,
    endings,
  }
}

fn group_by_script(entries: [List<Glyph>]) -> Map<Text, List<List<Glyph>>> {
  claim every script, group in result {
    every glyphs in group { script_of(glyphs) == script.bytes and entries.has(glyphs) }
  }

  var groups = Map<Text, List<List<Glyph>>>()
  for glyphs in entries { groups.get_or_insert(encode(glyphs), []).push(glyphs) }
  groups
}

// Endings or whole syllables, which can also be found by what Tibetan script shows of them.
pub type Spellings { all: Set<List<Glyph>>, by_script: Map<List<Glyph>, List<List<Glyph>>> }
  claim every glyphs in @all { is_well_formed(glyphs) }
  claim every written, entries in @by_script {
    every glyphs in entries { is_voicing(glyphs, written) }
  }

// Whether `glyphs` is a well-formed syllable that differs from `written` only by its a's.
pub spec fn is_voicing(glyphs: [Glyph], written: [Glyph]) -> Bool {
  is_well_formed(glyphs) and without_a(glyphs) == written
}

fn Spellings.new(table: Table, entries: [Text], stacks: Stacks) -> Spellings fails BadEntry {
  claim if succeeds {
    every glyphs: List<Glyph> { result.has(glyphs) == lists(entries, glyphs, stacks) }
  }

  var all = Set<List<Glyph>>(), by_script = Map<List<Glyph>, List<List<Glyph>>>()
  for entry in entries {
    glyphs = read_entry(table, entry, stacks)
    by_script.get_or_insert(as_written(glyphs), []).push(glyphs)
    all.add(glyphs)
  }

  Spellings { all, by_script }
}

pub fn Spellings.has(self, glyphs: [Glyph]) -> Bool { @all.has(glyphs) }

// Returns the entries that are `written` once their a's are left out, in the table's order.
pub fn Spellings.find_all(self, written: [Glyph]) -> read List<List<Glyph>>? {
  @by_script.get(written)
}

pub fn Spellings.find(self, written: [Glyph]) -> read List<Glyph>? {
  claim if result is some(glyphs) { is_voicing(glyphs, written) }

  (try @find_all(written)).first()
}

// Leaves out the vowel a, as Tibetan script does.
pub fn as_written(glyphs: [Glyph]) -> List<Glyph> { glyphs.filter(glyph => glyph != :sign(:a)) }

fn read_stacks(table: Table, entries: [Text]) -> (Stacks, Set<List<Glyph>>) fails BadEntry {
  claim if succeeds {
    every row: List<Letter> { result.0.lists(row) == lists_row(entries, row) }
  }

  claim if succeeds {
    every glyphs: List<Glyph> { result.1.has(glyphs) == lists_stack(entries, glyphs) }
  }

  var plain_stacks = Stacks.new(), stacks = Set<List<Glyph>>()
  for done, entry in entries {
    invariant every row: List<Letter> { plain_stacks.lists(row) == lists_row(entries[..done], row) }
    invariant every glyphs: List<Glyph> {
      stacks.has(glyphs) == lists_stack(entries[..done], glyphs)
    }

    letters = stack_letters(entry) else fail BadEntry { table, entry }
    if not entry.contains("+") { plain_stacks.add(letters) }
    stacks.add(stacked(letters))
  }

  (plain_stacks, stacks)
}

fn read_prefixes(rows: [Prefix]) -> (Set<Letter>, Set<List<Glyph>>) fails BadEntry {
  claim if succeeds {
    not result.0.has(:a_chen) and every onset in result.1 { onset.first() != :head(:a_chen) }
  }

  claim if succeeds {
    every glyphs: List<Glyph> { result.1.has(glyphs) == lists_onset(rows, glyphs) }
  }

  var prefixes = Set<Letter>(), prefixed = Set<List<Glyph>>()
  for done, prefix in rows {
    invariant every glyphs: List<Glyph> {
      prefixed.has(glyphs) == lists_onset(rows[..done], glyphs)
    }

    some([letter]) = stack_letters(prefix.letter)
      else fail BadEntry { table: :prefixes, entry: prefix.letter }

    prefixes.add(letter)
    for at, entry in prefix.before {
      invariant every glyphs: List<Glyph> {
        prefixed.has(glyphs)
          == (lists_onset(rows[..done], glyphs)
            or is_onset(glyphs, prefix.letter, prefix.before[..at]))
      }

      letters = stack_letters(entry) else fail BadEntry { table: :prefixes, entry }
      prefixed.add(stacked([letter]) + stacked(letters))
    }
  }

  (prefixes, prefixed)
}

fn read_vowels(table: Table, entries: [Text]) -> Set<List<Glyph>> fails BadEntry {
  claim if succeeds {
    every signs: List<Glyph> { result.has(signs) == lists_vowel(entries, signs) }
  }

  claim if succeeds {
    every signs in result { is_one_vowel(signs) }
  }

  var vowels = Set<List<Glyph>>()
  for done, entry in entries {
    invariant every signs: List<Glyph> { vowels.has(signs) == lists_vowel(entries[..done], signs) }

    glyphs = read_entry(table, entry, Stacks.new())
    if glyphs[0] != :head(:a_chen) or split_stacks(glyphs).size > 1 {
      fail BadEntry { table, entry }
    }

    vowels.add(glyphs[1..])
  }

  vowels
}

fn read_entry(table: Table, entry: Str, stacks: Stacks) -> List<Glyph> fails BadEntry {
  claim if succeeds { result.size > 0 and is_well_formed(result) }

  glyphs = read(straighten(entry), stacks) catch _ { fail BadEntry { table, entry } }
  if glyphs.is_empty() { fail BadEntry { table, entry } }
  glyphs
}

// Reads letters that are in a row, or have a plus between each pair. W and Y need a plus.
fn stack_letters(entry: Str) -> List<Letter>? {
  claim if result is some(letters) { letters.size > 0 and not letters.has(:a_chen) }
  claim if result is some(letters) and not entry.contains("+") { is_row(letters) }

  claim if result is some(letters) {
    straighten(entry).bytes == wylie_of(letter_tokens(letters, true))
      or straighten(entry).bytes == wylie_of(letter_tokens(letters, false))
  }

  claim never panics
  claim terminates

  wylie = straighten(entry)
  tokens = tokenize(wylie) catch _ { return none }
  letters = tokens.filter_map(token => if token is :letter(letter) { letter } else { none })
  if (try letters.first()).head.is_empty() { return none }
  is_plain = letters.size == tokens.size and letters.all(letter => not letter.head.is_empty())
  proof if is_plain { are_all_letters(tokens, letters) }
  if is_plain or wylie == spell_letters(letters, "+") { letters } else { none }
}

fn stacked(letters: [Letter]) -> List<Glyph> {
  claim never panics

  List.filled_by(letters.size, at => if at == 0 {
    Glyph.head(letters[at])
  } else {
    Glyph.below(letters[at])
  })
}

proof fn are_all_letters(tokens: [Token], letters: [Letter]) {
  require letters
    == tokens.filter_map(token => if token is :letter(letter) { letter } else { none })
  require letters.size == tokens.size, not tokens.has(:letter(:a_chen))
  claim tokens == letter_tokens(letters, true)

  if tokens.size > 0 {
    are_all_letters(tokens[..tokens.size - 1], letters[..letters.size - 1])
  }
}
