// Finds a syllable's prefix, stack, vowel and endings.

import ./alphabet { Glyph, Letter, Stack, first_stack, split_stacks }
import ./reading { Stacks }
import ./spelling { spell, spell_signs }

// A syllable's glyphs, cut around the root's stack. `onset` is the prefix and that stack's letters.
pub data Shape { prefix: [Glyph], root: Stack, ending: [Glyph], onset: [Glyph] }

// The root is in the first stack that has a vowel. Returns none if there's no such stack.
pub fn shape_of(glyphs: [Glyph]) -> Shape? {
  var start = 0
  loop {
    root = try first_stack(glyphs[start..])
    end = start + root.size()
    if root.has_vowel() {
      onset = glyphs[..start + root.letters.size]
      return Shape { prefix: glyphs[..start], root, ending: glyphs[end..], onset }
    }

    start = end
  }
}

// The parts of a syllable, in Wylie. Those that it doesn't have are empty.
pub data Parts {
  prefix: Text,
  superscript: Text,
  // It's "a" if the syllable starts with a vowel.
  root: Text,
  subscripts: List<Text>,
  // The vowel, with any marks.
  vowel: Text,
  // Each stack after the root's, with its vowel if it has one.
  endings: List<Text>,
}

pub fn parts_of(shape: Shape, stacks: Stacks) -> Parts {
  letters = shape.root.letters.filter_map(glyph => glyph.letter())
  root_at = if letters is [top, second, ..] and is_superscript(top, second) { 1 } else { 0 }
  root = letters.get(root_at) else panic("a stack has a letter")
  Parts {
    prefix: spell(shape.prefix, stacks),
    superscript: if root_at == 1 { letters[0].wylie } else { "" },
    root: if root == :a_chen { "a" } else { root.wylie },
    subscripts: letters[root_at + 1..].map(letter => copy letter.wylie),
    vowel: spell_signs(shape.root.signs),
    endings: split_stacks(shape.ending).map(stack => spell(stack.letters + stack.signs, stacks)),
  }
}

// In "rla" and "sra", the top letter is the root, since the second is one that goes under roots.
fn is_superscript(top: Letter, second: Letter) -> Bool {
  top is :ra | :la | :sa and second is not :ya | :ra | :la | :wa | :fixed_wa | :fixed_ya | :fixed_ra
}
