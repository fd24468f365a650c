// Finds a syllable's prefix, stack, vowel and endings.

import ./alphabet { Glyph, Letter, Stack, first_stack, is_well_formed, split_stacks }
import ./reading { Stacks, is_read_as }
import ./spelling { has_its_letters, sign_tokens, spell, spell_signs }
import ./tokens { wylie_of }

// A syllable's glyphs, cut around the root's stack. `onset` is the prefix and that stack's letters.
pub data Shape { prefix: [Glyph], root: Stack, ending: [Glyph], onset: [Glyph] }

// Whether these are the glyphs, cut at the ends of the first stack that has a vowel.
pub spec fn Shape.is_of(self, glyphs: [Glyph]) -> Bool {
  @prefix + @root.glyphs() + @ending == glyphs
    and @onset == @prefix + @root.letters
    and is_well_formed(@prefix)
    and not has_a_vowel(@prefix)
    and @root.is_whole()
    and @root.has_vowel()
    and is_well_formed(@ending)
}

// Whether a vowel comes straight after some letter.
pub spec fn has_a_vowel(glyphs: [Glyph]) -> Bool {
  any at in 1..glyphs.size { glyphs[at].is_vowel() and glyphs[at - 1] is not :sign(_) }
}

// The root is in the first stack that has a vowel. Returns none if there's no such stack.
pub fn shape_of(glyphs: [Glyph]) -> Shape? {
  claim if is_well_formed(glyphs) {
    if result is some(shape) { shape.is_of(glyphs) } else { not has_a_vowel(glyphs) }
  }

  claim never panics
  claim terminates

  var start = 0
  loop {
    invariant if is_well_formed(glyphs) {
      is_well_formed(glyphs[..start])
        and is_well_formed(glyphs[start..])
        and not has_a_vowel(glyphs[..start])
    }

    root = try first_stack(glyphs[start..])
    end = start + root.size()
    if root.has_vowel() {
      onset = glyphs[..start + root.letters.size]
      return Shape { prefix: glyphs[..start], root, ending: glyphs[end..], onset }
    }

    start = end
  }
}

// The parts of a syllable, in Wylie. Those that it doesn't have are empty.
pub data Parts {
  prefix: Text,
  superscript: Text,
  // It's "a" if the syllable starts with a vowel.
  root: Text,
  subscripts: List<Text>,
  // The vowel, with any marks.
  vowel: Text,
  // Each stack after the root's, with its vowel if it has one.
  endings: List<Text>,
}

// Whether the parts, put together in order, are just the glyphs of this shape. `later` is its
// ending's stacks.
pub spec fn Parts.add_up_to(self, shape: Shape, later: [Stack], stacks: Stacks) -> Bool {
  above: [Text] = if @superscript.is_empty() { [] } else { [@superscript] }
  names = above + [@root] + @subscripts
  is_read_as(@prefix, shape.prefix, stacks)
    and names.size == shape.root.letters.size
    and every at, glyph in shape.root.letters { is_name_of(names[at], glyph) }
    and @vowel.bytes == wylie_of(sign_tokens(shape.root.signs))
    and @endings.size == later.size
    and every at, stack in later { is_read_as(@endings[at], stack.glyphs(), stacks) }
}

spec fn is_name_of(name: [u8], glyph: Glyph) -> Bool {
  glyph.letter() is some(letter) and name == if letter == :a_chen { "a" } else { letter.wylie }
}

pub fn parts_of(shape: Shape, stacks: Stacks) -> Parts {
  proved require is_well_formed(shape.prefix), shape.root.is_whole(), is_well_formed(shape.ending)
  claim result.add_up_to(shape, split_stacks(shape.ending), stacks)
  claim never panics

  proof has_its_letters(shape.root.letters)
  letters = shape.root.letters.filter_map(glyph => glyph.letter())
  root_at = if letters is [top, second, ..] and is_superscript(top, second) { 1 } else { 0 }
  root = letters.get(root_at) else panic("a stack has a letter")
  Parts {
    prefix: spell(shape.prefix, stacks),
    superscript: if root_at == 1 { letters[0].wylie } else { "" },
    root: if root == :a_chen { "a" } else { root.wylie },
    subscripts: letters[root_at + 1..].map(letter => copy letter.wylie),
    vowel: spell_signs(shape.root.signs),
    endings: split_stacks(shape.ending).map(stack => spell(stack.letters + stack.signs, stacks)),
  }
}

// In "rla" and "sra", the top letter is the root, since the second is one that goes under roots.
fn is_superscript(top: Letter, second: Letter) -> Bool {
  top is :ra | :fixed_ra | :la | :sa
    and second is not :ya | :ra | :la | :wa | :fixed_wa | :fixed_ya | :fixed_ra
}
