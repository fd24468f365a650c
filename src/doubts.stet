// Judges a syllable's spelling by the tables.

import ./alphabet { Glyph, as_written, is_voicing, is_well_formed, without_a }
import ./orthography { Orthography }
import ./parts { Shape, shape_of }
import ./reading { is_read_as }
import ./spelling { spell, spell_letters, spell_signs }
import ./voicing { is_in_script_without_a, may_have_prefix, voice_from }

// What's unusual about a syllable that was converted. The letters in it are given in Wylie.
pub type Doubt =
  | no_vowel
  // The root's stack, with a plus between its letters.
  | unlisted_stack(Text)
  // The letters before the root's stack aren't a prefix that may come before it.
  | unlisted_prefix(Text)
  | unlisted_vowel(Text)
  | unlisted_ending(Text)
  // A prefix and one plain letter need an ending to show which is the root, as in "dga'".
  | missing_ending
  // The ending is just a-chung, where nothing needs it to show the root, as in "pa'".
  | needless_a_chung
  // The same Tibetan letters also spell this permitted syllable.
  | other_reading(Text)

Doubt is Shown {
  fn text(self) -> Text {
    match self {
      :no_vowel => "it has no vowel"
      :unlisted_stack(stack) => "the tables don't list the stack \"{stack}\""
      :unlisted_prefix(prefix) => "the tables don't list the prefix \"{prefix}\" before this root"
      :unlisted_vowel(vowel) => "the tables don't list the vowel \"{vowel}\""
      :unlisted_ending(ending) => "the tables don't list the ending \"{ending}\""
      :missing_ending => "with no ending, its prefix will be read as the root"
      :needless_a_chung =>
        "a final \"'\" is needed only after a prefix and one plain letter with the vowel a"
      :other_reading(other) => "its Tibetan letters can also be read as \"{other}\""
    }
  }
}

// The tables permit a syllable if they list it whole, or list each part that it has.
pub spec fn is_permitted(glyphs: [Glyph], rules: Orthography) -> Bool {
  rules.syllables.has(glyphs)
    or (shape_of(glyphs) is some(shape) and has_permitted_parts(shape, rules))
}

spec fn has_permitted_parts(shape: Shape, rules: Orthography) -> Bool {
  (shape.prefix.is_empty() or rules.permits_prefix(shape.onset))
    and rules.permits_stack(shape.root.letters)
    and rules.permits_vowel(shape.root.signs)
    and (shape.ending.is_empty() or rules.endings.has(shape.ending))
}

// An ending that's just a-chung is needed only after a prefix and one plain letter with the vowel
// a.
spec fn has_needless_a_chung(shape: Shape) -> Bool {
  shape.ending is [:head(:a_chung)]
    and (shape.prefix.is_empty() or shape.root.glyphs() is not [_, :sign(:a)])
}

// A spelling that's listed whole isn't doubted. Any other is, if it isn't permitted or has a
// needless a-chung. No doubt is idle.
pub spec fn is_judged(glyphs: [Glyph], doubts: [Doubt], rules: Orthography) -> Bool {
  opaque
  (is_permitted(glyphs, rules) or not doubts.is_empty())
    and (doubts.is_empty() or not rules.syllables.has(glyphs))
    and (rules.syllables.has(glyphs)
      or shape_of(glyphs) is not some(shape)
      or not has_needless_a_chung(shape)
      or doubts.has(:needless_a_chung))
    and every doubt in doubts { is_true_of(doubt, glyphs, rules) }
}

spec fn is_true_of(doubt: Doubt, glyphs: [Glyph], rules: Orthography) -> Bool {
  shape = shape_of(glyphs) else return doubt == :no_vowel
  if doubt is :other_reading(wylie) {
    return any other: List<Glyph> {
      is_read_as(wylie, other, rules.plain_stacks) and is_other_reading(other, glyphs, rules)
    }
  }

  is_true_of_parts(doubt, shape, rules)
}

spec fn is_true_of_parts(doubt: Doubt, shape: Shape, rules: Orthography) -> Bool {
  match doubt {
    :no_vowel | :other_reading(_) => false
    :unlisted_stack(_) => not rules.permits_stack(shape.root.letters)
    :unlisted_prefix(_) => not shape.prefix.is_empty() and not rules.permits_prefix(shape.onset)
    :unlisted_vowel(_) => not rules.permits_vowel(shape.root.signs)
    :unlisted_ending(_) => not shape.ending.is_empty() and not rules.endings.has(shape.ending)
    :missing_ending => not shape.prefix.is_empty()
      and shape.root.glyphs() is [_, :sign(:a)]
      and shape.ending.is_empty()
    :needless_a_chung => has_needless_a_chung(shape)
  }
}

spec fn is_other_reading(other: [Glyph], glyphs: [Glyph], rules: Orthography) -> Bool {
  other != glyphs and without_a(other) == without_a(glyphs) and is_permitted(other, rules)
}

pub fn doubts_about(glyphs: [Glyph], rules: Orthography) -> List<Doubt> {
  proved require is_well_formed(glyphs)
  claim is_judged(glyphs, result, rules)

  // A permitted spelling is doubted only if its Tibetan letters could be misread, or for a needless
  // a-chung.
  claim if is_permitted(glyphs, rules) {
    result is [] | [:missing_ending] | [:other_reading(_)] | [:needless_a_chung]
  }

  claim never panics

  if rules.syllables.has(glyphs) { return [] }
  shape = shape_of(glyphs) else return [:no_vowel]
  doubts = doubts_about_parts(shape, rules)
  if doubts.is_empty() and other_reading(glyphs, rules) is some(other) {
    return [:other_reading(spell(other, rules.plain_stacks))]
  }

  doubts
}

// What a reading's doubts come to, for choosing among readings. One that the tables permit is well
// spelled unless its ending is missing or needless, and its root is certain unless a reader of the
// script could take another letter for it.
pub table Verdict  | is_permitted: Bool | is_well_spelled: Bool | has_certain_root: Bool {
  no_doubt         | true               | true                  | true
  other_reading    | true               | true                  | false
  needless_a_chung | true               | false                 | true
  missing_ending   | true               | false                 | false
  // It has an unlisted part, or no vowel.
  not_permitted    | false              | false                 | false
}

// `doubts` is what `doubts_about` returned.
pub fn verdict_of(doubts: [Doubt]) -> Verdict {
  match doubts {
    [] => :no_doubt
    [:other_reading(_)] => :other_reading
    [:needless_a_chung] => :needless_a_chung
    [:missing_ending] => :missing_ending
    else => :not_permitted
  }
}

// Whether its parts raise no doubt, whether or not it's listed whole.
pub fn is_sound(glyphs: [Glyph], rules: Orthography) -> Bool {
  proved require is_well_formed(glyphs)

  shape_of(glyphs) is some(shape) and doubts_about_parts(shape, rules).is_empty()
}

fn doubts_about_parts(shape: Shape, rules: Orthography) -> List<Doubt> {
  proved require shape.root.is_whole()
  claim has_permitted_parts(shape, rules)
    == (result is [] | [:missing_ending] | [:needless_a_chung])
  claim if has_needless_a_chung(shape) { result.has(:needless_a_chung) }
  claim every doubt in result { is_true_of_parts(doubt, shape, rules) }

  var doubts = List<Doubt>()
  if not shape.prefix.is_empty() {
    if not rules.permits_prefix(shape.onset) {
      doubts.push(:unlisted_prefix(spell(shape.prefix, rules.plain_stacks)))
    } else if needs_an_ending(shape) and shape.ending.is_empty() {
      doubts.push(:missing_ending)
    }
  }

  if not rules.permits_stack(shape.root.letters) {
    doubts.push(
      :unlisted_stack(spell_letters(shape.root.letters.filter_map(glyph => glyph.letter()), "+"))
    )
  }

  if not rules.permits_vowel(shape.root.signs) {
    doubts.push(:unlisted_vowel(spell_signs(shape.root.signs)))
  }

  if not shape.ending.is_empty() and not rules.endings.has(shape.ending) {
    doubts.push(:unlisted_ending(spell(shape.ending, rules.plain_stacks)))
  }

  if shape.ending is [:head(:a_chung)] and not needs_an_ending(shape) {
    doubts.push(:needless_a_chung)
  }

  doubts
}

// Whether only an ending would show a reader of the script that the first letter isn't the root.
fn needs_an_ending(shape: Shape) -> Bool {
  not shape.prefix.is_empty() and shape.root.letters.size == 1 and shape.root.signs == [:sign(:a)]
}

// Returns the same letters with the other root, if its parts raise no doubt.
pub fn other_reading(glyphs: [Glyph], rules: Orthography) -> List<Glyph>? {
  proved require is_well_formed(glyphs)
  claim if result is some(other) {
    is_well_formed(other) and is_other_reading(other, glyphs, rules)
  }

  other = try with_other_root(glyphs, rules)
  if is_sound(other, rules) { other } else { none }
}

// Moves the root from the first stack to the second, or back, if the first may be a prefix.
pub fn with_other_root(glyphs: [Glyph], rules: Orthography) -> List<Glyph>? {
  proved require is_well_formed(glyphs)
  claim if result is some(other) { other != glyphs and is_voicing(other, without_a(glyphs)) }

  proof is_in_script_without_a(glyphs, glyphs.size)
  written = as_written(glyphs)
  if not may_have_prefix(written, rules) { return none }
  shape = try shape_of(glyphs)
  proof shows_its_root(glyphs, shape)
  voice_from(written, if shape.prefix.is_empty() { 1 } else { 0 }, rules)
}

// If the script starts with two letters side by side, an a between them is what makes the first the
// root.
proof fn shows_its_root(glyphs: [Glyph], shape: Shape) {
  require is_well_formed(glyphs), shape.is_of(glyphs), without_a(glyphs) is [:head(_), :head(_), ..]
  claim shape.prefix.is_empty() == (glyphs.get(1) == :sign(:a))

  prove without_a(glyphs) == without_a([glyphs[0], glyphs[1]]) + without_a(glyphs[2..])
}
