// Writes a syllable in Wylie, with a separator wherever the letters alone would be misread.

part proofs/spelling

import ./alphabet { Glyph, Letter, Sign, Stack, is_well_formed, split_stacks }
import ./reading { Reading, Stacks, all_fit, is_read_as, is_row, reading_of, stacked_up, token_of }
import ./tokens {
  Token, all_stay_apart, first_token, is_written_as, runs_into, stay_apart, wylie_of,
}

// Writes the vowel a only where `glyphs` has it, so an a-chen has to have a vowel.
pub fn spell(glyphs: [Glyph], stacks: Stacks) -> Text {
  // Whatever the tables say, the Wylie is read back as the very same glyphs.
  claim if is_well_formed(glyphs) { is_read_as(result, glyphs, stacks) }

  var wylie = ""
  var row = List<Letter>()  // The letters since the last sign or dot.
  spec var tokens: List<Token> = []
  all_stacks = split_stacks(glyphs)
  for done, stack in all_stacks {
    spec written = all_stacks[..done].flat_map(earlier => earlier.glyphs())

    invariant if is_well_formed(glyphs) {
      wylie_of(tokens) == wylie.bytes and spells(tokens, written, row, stacks)
    }

    letters = stack.letters.filter_map(glyph => glyph.letter())
    is_plain = stack.has_vowel() and stacks.height(letters) == letters.size
    spelled = spell_letters(letters, if is_plain { "" } else { "+" })
    runs_together = row.last() is some(last) and run_together(last, spelled)
    spec row_before = row
    row.extend(letters)
    grows = stack.has_vowel() and stacks.height(row) > letters.size
    has_dot = not wylie.is_empty() and (letters == [:a_chen] or runs_together or grows)

    proof if is_well_formed(glyphs) {
      has_its_letters(stack.letters)
      is_no_shorter(tokens)
      adds_stack(tokens, written, row_before, stack, letters, is_plain, has_dot, stacks)
    }

    spec tokens += stack_tokens(letters, stack.signs, is_plain, has_dot)

    if has_dot {
      wylie.add(".")
      row = letters
    }

    wylie.add(spelled)
    wylie.add(spell_signs(stack.signs))
    if not stack.signs.is_empty() { row.clear() }
  }

  proof if is_well_formed(glyphs) {
    is_no_shorter(tokens)
    prove is_written_as(tokens, wylie)
  }

  wylie
}

pub fn spell_letters(letters: [Letter], separator: Str) -> Text {
  claim if separator == "" { result.bytes == wylie_of(letter_tokens(letters, true)) }
  claim if separator == "+" { result.bytes == wylie_of(letter_tokens(letters, false)) }

  var wylie = ""
  for at, letter in letters {
    invariant if separator == "" { wylie.bytes == wylie_of(letter_tokens(letters[..at], true)) }
    invariant if separator == "+" { wylie.bytes == wylie_of(letter_tokens(letters[..at], false)) }

    if at > 0 { wylie.add(separator) }
    wylie.add(letter.wylie)
  }

  wylie
}

pub fn spell_signs(signs: [Glyph]) -> Text {
  claim result.bytes == wylie_of(sign_tokens(signs))

  var wylie = ""
  for at, glyph in signs {
    invariant wylie.bytes == wylie_of(sign_tokens(signs[..at]))

    if at > 0 and glyph.is_vowel() { wylie.add("+") }
    if glyph is :sign(sign) { wylie.add(sign.wylie) }
  }

  wylie
}

// Whether a letter and what follows would be read as a longer letter, as t and s are.
fn run_together(letter: Letter, following: Str) -> Bool {
  claim result or not (following.get(0) is some(byte) and runs_into(:letter(letter), byte))

  first_token(letter.wylie + following) != :letter(letter)
}
