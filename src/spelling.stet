// Writes a syllable in Wylie, with a separator wherever the letters alone would be misread.

import ./alphabet { Glyph, Letter, Stack, split_stacks }
import ./reading { Stacks }
import ./tokens { first_token }

// Writes the vowel a only where `glyphs` has it, so an a-chen has to have a vowel.
pub fn spell(glyphs: [Glyph], stacks: Stacks) -> Text {
  var wylie = ""
  var row = List<Letter>()  // The letters since the last sign or dot.
  for stack in split_stacks(glyphs) {
    letters = stack.letters.filter_map(glyph => glyph.letter())
    is_plain = stack.has_vowel() and stacks.height(letters) == letters.size
    spelled = spell_letters(letters, if is_plain { "" } else { "+" })
    runs_together = row.last() is some(last) and run_together(last, spelled)
    row.extend(letters)
    grows = stack.has_vowel() and stacks.height(row) > letters.size
    if not wylie.is_empty() and (letters == [:a_chen] or runs_together or grows) {
      wylie.add(".")
      row = letters
    }

    wylie.add(spelled)
    wylie.add(spell_signs(stack.signs))
    if not stack.signs.is_empty() { row.clear() }
  }

  wylie
}

pub fn spell_letters(letters: [Letter], separator: Str) -> Text {
  letters.map(letter => letter.wylie).join(separator)
}

pub fn spell_signs(signs: [Glyph]) -> Text {
  var wylie = ""
  for at, glyph in signs {
    if at > 0 and glyph.is_vowel() { wylie.add("+") }
    if glyph is :sign(sign) { wylie.add(sign.wylie) }
  }

  wylie
}

// Whether a letter and what follows would be read as a longer letter, as t and s are.
fn run_together(letter: Letter, following: Str) -> Bool {
  first_token(letter.wylie + following) != :letter(letter)
}
