// Reads the entries of the caller's tables, and refuses those that make no sense.

import ./alphabet { Glyph, Letter, is_well_formed, split_stacks }
import ./reading { Stacks, is_read_as, is_row, read }
import ./spelling { letter_tokens, spell_letters }
import ./tables { BadEntry, Prefix, Table }
import ./tokens { Token, straighten, tokenize, wylie_of }

pub spec fn lists_row(entries: [Text], row: [Letter]) -> Bool {
  any entry in entries {
    not entry.contains("+") and stack_letters(entry) is some(letters) and letters == row
  }
}

pub spec fn lists_stack(entries: [Text], glyphs: [Glyph]) -> Bool {
  any entry in entries {
    stack_letters(entry) is some(letters) and stacked(letters) == glyphs
  }
}

// An onset is a prefix and then a stack's letters.
pub spec fn lists_onset(rows: [Prefix], glyphs: [Glyph]) -> Bool {
  any row in rows { is_onset(glyphs, row.letter, row.before) }
}

spec fn is_onset(glyphs: [Glyph], prefix: Str, stacks: [Text]) -> Bool {
  stack_letters(prefix) is some([letter])
    and glyphs.first() == :head(letter)
    and lists_stack(stacks, glyphs[1..])
}

// A vowel by itself is read as sitting on a-chen.
pub spec fn lists_vowel(entries: [Text], signs: [Glyph]) -> Bool {
  lists(entries, [Glyph.head(:a_chen)] + signs, Stacks.new())
}

pub spec fn lists(entries: [Text], glyphs: [Glyph], stacks: Stacks) -> Bool {
  any entry in entries { is_read_as(straighten(entry), glyphs, stacks) }
}

// Whether these are signs that can go on any stack, even on a-chen.
pub spec fn is_one_vowel(signs: [Glyph]) -> Bool {
  signs.first() is some(first)
    and first.is_vowel()
    and every at in 1..signs.size { signs[at] is :sign(sign) and sign != :a }
}

// The plain stacks are those that are listed with no plus, and so are read without one.
pub data TibetanStacks { permitted: Set<List<Glyph>>, plain: Stacks }

pub fn read_tibetan_stacks(entries: [Text]) -> TibetanStacks fails BadEntry {
  claim if succeeds {
    every row: List<Letter> { result.plain.lists(row) == lists_row(entries, row) }
  }

  claim if succeeds {
    every glyphs: List<Glyph> { result.permitted.has(glyphs) == lists_stack(entries, glyphs) }
  }

  var permitted = Set<List<Glyph>>(), plain = Stacks.new()
  for done, entry in entries {
    invariant every row: List<Letter> { plain.lists(row) == lists_row(entries[..done], row) }
    invariant every glyphs: List<Glyph> {
      permitted.has(glyphs) == lists_stack(entries[..done], glyphs)
    }

    letters = stack_letters(entry) else fail BadEntry { table: :stacks, entry }
    if not entry.contains("+") { plain.add(letters) }
    permitted.add(stacked(letters))
  }

  TibetanStacks { permitted, plain }
}

// These never decide how Wylie is read, so a plus makes no difference.
pub fn read_sanskrit_stacks(entries: [Text]) -> Set<List<Glyph>> fails BadEntry {
  claim if succeeds {
    every glyphs: List<Glyph> { result.has(glyphs) == lists_stack(entries, glyphs) }
  }

  var stacks = Set<List<Glyph>>()
  for entry in entries {
    letters = stack_letters(entry) else fail BadEntry { table: :sanskrit_stacks, entry }
    stacks.add(stacked(letters))
  }

  stacks
}

pub data Prefixes { letters: Set<Letter>, onsets: Set<List<Glyph>> }

pub fn read_prefixes(rows: [Prefix]) -> Prefixes fails BadEntry {
  claim if succeeds {
    not result.letters.has(:a_chen)
      and every onset in result.onsets { onset.first() != :head(:a_chen) }
  }

  claim if succeeds {
    every glyphs: List<Glyph> { result.onsets.has(glyphs) == lists_onset(rows, glyphs) }
  }

  var prefixes = Set<Letter>(), onsets = Set<List<Glyph>>()
  for done, prefix in rows {
    invariant every glyphs: List<Glyph> { onsets.has(glyphs) == lists_onset(rows[..done], glyphs) }

    some([letter]) = stack_letters(prefix.letter)
      else fail BadEntry { table: :prefixes, entry: prefix.letter }

    prefixes.add(letter)
    for at, entry in prefix.before {
      invariant every glyphs: List<Glyph> {
        onsets.has(glyphs)
          == (lists_onset(rows[..done], glyphs)
            or is_onset(glyphs, prefix.letter, prefix.before[..at]))
      }

      letters = stack_letters(entry) else fail BadEntry { table: :prefixes, entry }
      onsets.add(stacked([letter]) + stacked(letters))
    }
  }

  Prefixes { letters: prefixes, onsets }
}

pub fn read_vowels(table: Table, entries: [Text]) -> Set<List<Glyph>> fails BadEntry {
  claim if succeeds {
    every signs: List<Glyph> { result.has(signs) == lists_vowel(entries, signs) }
  }

  claim if succeeds {
    every signs in result { is_one_vowel(signs) }
  }

  var vowels = Set<List<Glyph>>()
  for done, entry in entries {
    invariant every signs: List<Glyph> { vowels.has(signs) == lists_vowel(entries[..done], signs) }

    glyphs = read_entry(table, entry, Stacks.new())
    if glyphs[0] != :head(:a_chen) or split_stacks(glyphs).size > 1 {
      fail BadEntry { table, entry }
    }

    vowels.add(glyphs[1..])
  }

  vowels
}

// Reads endings or whole syllables, in the table's order.
pub fn read_spellings(table: Table, entries: [Text], stacks: Stacks) -> Set<List<Glyph>>
    fails BadEntry {
  claim if succeeds {
    every glyphs: List<Glyph> { result.has(glyphs) == lists(entries, glyphs, stacks) }
  }

  claim if succeeds {
    every glyphs in result { is_well_formed(glyphs) }
  }

  var spellings = Set<List<Glyph>>()
  for entry in entries { spellings.add(read_entry(table, entry, stacks)) }
  spellings
}

fn read_entry(table: Table, entry: Str, stacks: Stacks) -> List<Glyph> fails BadEntry {
  claim if succeeds { result.size > 0 and is_well_formed(result) }

  glyphs = read(straighten(entry), stacks) catch _ { fail BadEntry { table, entry } }
  if glyphs.is_empty() { fail BadEntry { table, entry } }
  glyphs
}

// Reads letters that are in a row, or have a plus between each pair. W and Y need a plus.
fn stack_letters(entry: Str) -> List<Letter>? {
  claim if result is some(letters) { letters.size > 0 and not letters.has(:a_chen) }
  claim if result is some(letters) and not entry.contains("+") { is_row(letters) }

  claim if result is some(letters) {
    straighten(entry).bytes == wylie_of(letter_tokens(letters, true))
      or straighten(entry).bytes == wylie_of(letter_tokens(letters, false))
  }

  claim never panics
  claim terminates

  wylie = straighten(entry)
  tokens = tokenize(wylie) catch _ { return none }
  letters = tokens.filter_map(token => if token is :letter(letter) { letter } else { none })
  if (try letters.first()).head.is_empty() { return none }
  is_plain = letters.size == tokens.size and letters.all(letter => not letter.head.is_empty())
  proof if is_plain { are_all_letters(tokens, letters) }
  if is_plain or wylie == spell_letters(letters, "+") { letters } else { none }
}

pub fn stacked(letters: [Letter]) -> List<Glyph> {
  claim never panics

  List.filled_by(letters.size, at => if at == 0 {
    Glyph.head(letters[at])
  } else {
    Glyph.below(letters[at])
  })
}

proof fn are_all_letters(tokens: [Token], letters: [Letter]) {
  require letters
    == tokens.filter_map(token => if token is :letter(letter) { letter } else { none })
  require letters.size == tokens.size, not tokens.has(:letter(:a_chen))
  claim tokens == letter_tokens(letters, true)

  if tokens.size > 0 {
    are_all_letters(tokens[..tokens.size - 1], letters[..letters.size - 1])
  }
}
