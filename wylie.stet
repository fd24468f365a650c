// Converts pages between Wylie and Tibetan script, and points out doubtful syllables and Sanskrit.

must only panic explicitly

import ./src/alphabet { Unreadable, split_stacks }
import ./src/classical
import ./src/conversion { Conversion }
import ./src/ledger { are_located, are_passages_located, is_accounted_for, keeps_asides }
import ./src/orthography { Orthography }
import ./src/page { convert }
import ./src/parts { Parts, has_a_vowel, parts_of, shape_of }
import ./src/reading { read }
import ./src/standard_sanskrit
import ./src/tables { BadEntry, Tables }
import ./src/tokens { straighten }

// Converts pages by one set of tables. It never changes, so threads can share it.
pub type Transliterator { rules: Orthography }

// Fails at the first entry that makes no sense in its table.
export fn Transliterator.new(tables: Tables) -> Transliterator fails BadEntry {
  // What the other claims call permitted is just what these tables list.
  claim if succeeds { result.rules.follows(tables) }
  claim never panics
  claim terminates

  Transliterator { rules: Orthography.new(tables) }
}

// Converts a page of Wylie to Tibetan script. Whatever can't be read is copied, and has a note.
export fn Transliterator.to_tibetan(self, page: Str) -> Conversion {
  claim keeps_asides(page, result)

  // Each word is converted letter for letter or copied, in its place, and has its own notes.
  claim is_accounted_for(page, result, :to_tibetan, @rules)
  claim are_located(result.notes, page)
  claim are_passages_located(result.passages, page)
  claim never panics
  claim terminates

  convert(page, :to_tibetan, @rules)
}

// Converts a page of Tibetan script to Wylie, which `to_tibetan` turns back into the same page.
export fn Transliterator.to_wylie(self, page: Str) -> Conversion {
  claim keeps_asides(page, result)

  // Each syllable is converted letter for letter or copied, in its place, and has its own notes.
  claim is_accounted_for(page, result, :to_wylie, @rules)
  claim are_located(result.notes, page)
  claim are_passages_located(result.passages, page)
  claim never panics
  claim terminates

  convert(page, :to_wylie, @rules)
}

// Returns the parts of one Wylie syllable, or none if it has no vowel.
export fn Transliterator.parts(self, syllable: Str) -> Parts? fails Unreadable {
  spec typed = straighten(syllable)
  claim succeeds == (read(typed, @rules.plain_stacks) succeeds)

  // The parts, put together, are the syllable.
  claim if succeeds and read(typed, @rules.plain_stacks) returns whole {
    if result is some(found) {
      shape_of(whole) is some(shape)
        and shape.is_of(whole)
        and found.add_up_to(shape, split_stacks(shape.ending), @rules.plain_stacks)
    } else {
      not has_a_vowel(whole)
    }
  }

  claim never panics
  claim terminates

  glyphs = read(straighten(syllable), @rules.plain_stacks)
  parts_of(try shape_of(glyphs), @rules.plain_stacks)
}
