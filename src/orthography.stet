// The caller's tables, in the form that they're looked up in.

import ./alphabet { Glyph, Letter, as_written, is_voicing, is_well_formed }
import ./entries {
  Prefixes, TibetanStacks, lists, lists_onset, lists_row, lists_stack, lists_vowel, read_prefixes,
  read_spellings, read_tibetan_stacks, read_vowels,
}
import ./reading { Stacks }
import ./sanskrit_parts { SanskritParts }
import ./tables { BadEntry, Tables }

pub type Orthography {
  pub readonly plain_stacks: Stacks,
  stacks: Set<List<Glyph>>,
  prefixes: Set<Letter>,
  onsets: Set<List<Glyph>>,  // Each is a prefix and then a stack's letters.
  vowels: Set<List<Glyph>>,
  pub readonly endings: Spellings,
  pub readonly syllables: Spellings,
  pub readonly sanskrit: SanskritParts,
}
  // A-chen is never a prefix, since Wylie can't write it with no vowel.
  claim not @prefixes.has(:a_chen)
  claim every onset in @onsets { onset.first() != :head(:a_chen) }

// Whether it permits each thing that the tables list, and nothing else but the thirty letters.
pub spec fn Orthography.follows(self, tables: Tables) -> Bool {
  every row: List<Letter> { @plain_stacks.lists(row) == lists_row(tables.stacks, row) }
    and every glyphs: List<Glyph> {
      @permits_stack(glyphs) == (is_one_of_thirty(glyphs) or lists_stack(tables.stacks, glyphs))
        and @permits_prefix(glyphs) == lists_onset(tables.prefixes, glyphs)
        and @permits_vowel(glyphs) == lists_vowel(tables.vowels, glyphs)
        and @endings.has(glyphs) == lists(tables.endings, glyphs, @plain_stacks)
        and @syllables.has(glyphs) == lists(tables.syllables, glyphs, @plain_stacks)
    }
    and @sanskrit.follows(tables.sanskrit, @plain_stacks)
}

spec fn is_one_of_thirty(glyphs: [Glyph]) -> Bool { glyphs is [:head(letter)] and letter.is_native }

pub fn Orthography.new(tables: Tables) -> Orthography fails BadEntry {
  claim if succeeds { result.follows(tables) }
  claim never panics

  TibetanStacks { permitted, plain } = read_tibetan_stacks(tables.stacks)
  Prefixes { letters, onsets } = read_prefixes(tables.prefixes)
  Orthography {
    stacks: permitted,
    prefixes: letters,
    onsets,
    vowels: read_vowels(:vowels, tables.vowels),
    endings: Spellings.new(read_spellings(:endings, tables.endings, plain)),
    syllables: Spellings.new(read_spellings(:syllables, tables.syllables, plain)),
    sanskrit: SanskritParts.new(tables.sanskrit, plain),
    plain_stacks: plain,
  }
}

pub fn Orthography.permits_stack(self, letters: [Glyph]) -> Bool {
  (letters is [:head(letter)] and letter.is_native) or @stacks.has(letters)
}

pub fn Orthography.is_prefix(self, letter: Letter) -> Bool { @prefixes.has(letter) }

pub fn Orthography.permits_prefix(self, prefix_and_letters: [Glyph]) -> Bool {
  @onsets.has(prefix_and_letters)
}

pub fn Orthography.permits_vowel(self, signs: [Glyph]) -> Bool { @vowels.has(signs) }

// Endings or whole syllables, which can also be found by what Tibetan script shows of them.
pub type Spellings { all: Set<List<Glyph>>, by_written_glyphs: Map<List<Glyph>, List<List<Glyph>>> }
  claim every glyphs in @all { is_well_formed(glyphs) }
  claim every written, entries in @by_written_glyphs {
    every glyphs in entries { is_voicing(glyphs, written) }
  }

fn Spellings.new(take all: Set<List<Glyph>>) -> Spellings {
  proved require every glyphs in all { is_well_formed(glyphs) }

  var by_written_glyphs = Map<List<Glyph>, List<List<Glyph>>>()
  for glyphs in all {
    by_written_glyphs.get_or_insert(as_written(glyphs), []).push(glyphs)
  }

  Spellings { all, by_written_glyphs }
}

pub fn Spellings.has(self, glyphs: [Glyph]) -> Bool { @all.has(glyphs) }

// Returns the entries that are `written` once their a's are left out, in the table's order.
pub fn Spellings.find_all(self, written: [Glyph]) -> read List<List<Glyph>>? {
  @by_written_glyphs.get(written)
}

pub fn Spellings.find(self, written: [Glyph]) -> read List<Glyph>? {
  claim if result is some(glyphs) { is_voicing(glyphs, written) }

  (try @find_all(written)).first()
}
