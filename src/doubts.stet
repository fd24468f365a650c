// Judges a syllable's spelling by the tables.

import ./alphabet { Glyph }
import ./parts { Shape, shape_of }
import ./spelling { spell, spell_letters, spell_signs }
import ./tables { Orthography, as_written }
import ./voicing { may_have_prefix, voice_from }

// What's unusual about a syllable that was converted. The letters in it are given in Wylie.
pub type Doubt =
  | no_vowel
  // The root's stack, with a plus between its letters.
  | unlisted_stack(Text)
  // The letters before the root's stack aren't a prefix that may come before it.
  | unlisted_prefix(Text)
  | unlisted_vowel(Text)
  | unlisted_ending(Text)
  // A prefix and one plain letter need an ending to show which is the root, as in "dga'".
  | missing_ending
  // The same Tibetan letters also spell this permitted syllable.
  | other_reading(Text)

Doubt is Shown {
  fn text(self) -> Text {
    match self {
      :no_vowel => "it has no vowel"
      :unlisted_stack(stack) => "the tables don't list the stack \"{stack}\""
      :unlisted_prefix(prefix) => "the tables don't list the prefix \"{prefix}\" before this root"
      :unlisted_vowel(vowel) => "the tables don't list the vowel \"{vowel}\""
      :unlisted_ending(ending) => "the tables don't list the ending \"{ending}\""
      :missing_ending => "with no ending, its prefix will be read as the root"
      :other_reading(other) => "its Tibetan letters can also be read as \"{other}\""
    }
  }
}

pub fn doubts_about(glyphs: [Glyph], rules: Orthography) -> List<Doubt> {
  if rules.syllables.has(glyphs) { return [] }
  shape = shape_of(glyphs) else return [:no_vowel]
  doubts = doubts_about_parts(shape, rules)
  if doubts.is_empty() and other_reading(glyphs, shape, rules) is some(other) {
    return [:other_reading(spell(other, rules.plain_stacks))]
  }

  doubts
}

fn doubts_about_parts(shape: Shape, rules: Orthography) -> List<Doubt> {
  var doubts = List<Doubt>()
  if not shape.prefix.is_empty() {
    if not rules.permits_prefix(shape.onset) {
      doubts.push(:unlisted_prefix(spell(shape.prefix, rules.plain_stacks)))
    } else if shape.root.letters.size == 1
        and shape.root.signs == [:sign(:a)]
        and shape.ending.is_empty() {
      doubts.push(:missing_ending)
    }
  }

  if not rules.permits_stack(shape.root.letters) {
    doubts.push(
      :unlisted_stack(spell_letters(shape.root.letters.filter_map(glyph => glyph.letter()), "+"))
    )
  }

  if not rules.permits_vowel(shape.root.signs) {
    doubts.push(:unlisted_vowel(spell_signs(shape.root.signs)))
  }

  if not shape.ending.is_empty() and not rules.endings.has(shape.ending) {
    doubts.push(:unlisted_ending(spell(shape.ending, rules.plain_stacks)))
  }

  doubts
}

// Moves the root from the first stack to the second, or back, and returns that if it's permitted.
fn other_reading(glyphs: [Glyph], shape: Shape, rules: Orthography) -> List<Glyph>? {
  written = as_written(glyphs)
  if not may_have_prefix(written, rules) { return none }
  other = voice_from(written, if shape.prefix.is_empty() { 1 } else { 0 }, rules)
  if doubts_about_parts(try shape_of(other), rules).is_empty() { other } else { none }
}
